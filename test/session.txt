> volume create logs 10G
| creating logs: 10737418240 bytes
> volume describe "old logs"
| describing old logs
>
> disk 7 locate
| bay 7's light is on
> disk 24 locate
|      ^^
| expected <bay:0..23>, not '24'
> volume create café
|                    ^
| expected <size:size>
> v d logs
| describing logs
> quit
> disk 1 locate
