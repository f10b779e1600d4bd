// Choices, optional parts and repeats.

import ./helpers { grammar, outcome }

fn parsed(usage: Str, line: [u8]) -> Text { outcome(grammar([usage]), line) }

test parsed {
  "cache (on | off | size <n:size>)", "cache off"    => "0: cache off"
  "cache (on | off | size <n:size>)", "cache s 1k"   => "0: cache size n=#1024"
  "cache (on | off | size <n:size>)", "cache"        => "incomplete at 1"
  "cache (on | off | size <n:size>)", "cache on off" => "extra_word at 2"
  "(quit | exit)", "e"                               => "0: exit"
  "raid (0 | 1 | 10)", "raid 1"                      => "0: raid 1"

  "[no] log [brief] [all]", "log"                    => "0: log"
  "[no] log [brief] [all]", "no log all"             => "0: no log all"
  "[no] log [brief] [all]", "log all brief"          => "extra_word at 2"
  "log (a | [b]) c", "log c"                         => "0: log c"

  "add <disk>...", "add"                             => "incomplete at 1"
  "add <disk>...", "add a b c"                       => "0: add disk=a disk=b disk=c"
  "add [<disk>]...", "add"                           => "0: add"
  "add (mirror <a> <b>)...", "add m 1 2 m 3 4"       => "0: add mirror a=1 b=2 mirror a=3 b=4"
  "add (mirror <a> <b>)...", "add m 1 2 m 3"         => "incomplete at 6"

  // What a word is can depend on the words that follow it.
  "copy <from>... <to>", "copy a b c"                => "0: copy from=a from=b to=c"
  "show [<pool>] <volume>", "show a"                 => "0: show volume=a"
  "show [<pool>] <volume>", "show a b"               => "0: show pool=a volume=b"
  "set (<n:int> disks | <name> now)", "set 5 now"    => "0: set name=5 now"
}
