> # set up
> # ready?
> volume ?
| next: create
> volume create logs 1G
| creating logs: 1073741824 bytes, thick, replicas: 1
> volume delete l?
| next: logs
> volume delete logs?
| next: <name:@volumes> logs
> volume create logs 1G
| logs already exists
> volume delete lgos
|               ^^^^
| 'lgos' is not in volumes: did you mean 'logs'?
> volume delete logs
| deleting logs
> volume describe logs
|                 ^^^^
| 'logs' is not in volumes
> volume create logs 10G
| creating logs: 10737418240 bytes, thick, replicas: 1
> vol cr "old logs" 1M rep 3 thin
| creating old logs: 1048576 bytes, thin, replicas: 3
> vol cr logs 1M thin thick
|                     ^^^^^
| 'thick' repeats or contradicts an earlier option
> volume describe "old logs"
| describing old logs
> volume describe ?
| next: <name:@volumes> logs "old logs"
>
> disk 7 locate
| bay 7's light is on
> d 1 2 l of
| bay 1's light is off
| bay 2's light is off
> d 1 l o
|       ^
| 'o' could be off or on
> disk 24 locate
|      ^^
| expected <bay:0..23>, not '24'
> volume create café
|                    ^
| expected <size:size>
> v des logs
| describing logs
> v d logs
|   ^
| 'd' could be delete or describe
> vol delete logs
| ^^^
| this command is destructive, so 'vol' has to be spelled out as 'volume'
> volume delete logs --force
| deleting logs, by force
> volume de?
| next: delete describe
> vol de?
| next: describe
> vol cr logs 1M thick ?
| next: replicas
> disk 3 ?
| next: locate <bay:0..23>
> disk x ?
|      ^
| expected <bay:0..23>, not 'x'
> volume craete logs 1G
|        ^^^^^^
| unknown word 'craete': did you mean 'create'?
> help vol del
| volume delete <name:@volumes> [--force]
|     Deletes a volume and its data. It has to be typed in full.
> help volume delete x --force
| volume delete <name:@volumes> [--force]
|     Deletes a volume and its data. It has to be typed in full.
> he vol del x --f
| volume delete <name:@volumes> [--force]
|     Deletes a volume and its data. It has to be typed in full.
> help volume delete x --froce
| unknown word '--froce': did you mean '--force'?
> help vol del x --force ?
|                ^^^^^^^
| expected <word>, not '--force'
> help -x
| expected disk, help, quit or volume, not '-x'
> help help -x
| help [<word>...]
|     Lists the commands that begin with these words.
> help "volume
|      ^^^^^^^
| the quote isn't closed
> volume create logs 1G # big enough?
| creating logs: 1073741824 bytes, thick, replicas: 1
> volume de? # which
| next: delete describe
> help quit # how
| quit
|     Closes the console.
> volume create "#1 # 2" 1K # 5" disk?
| creating #1 # 2: 1024 bytes, thick, replicas: 1
> volume describe "#1 #?
| next: "#1 # 2"
> volume delete logs#?
| next:
> volume create "a?" 1K
| creating a?: 1024 bytes, thick, replicas: 1
> volume describe a?
| next: a?
> volume describe "a?"
| describing a?
> h dsik
| unknown word 'dsik': did you mean 'disk'?
> quit
> disk 1 locate
