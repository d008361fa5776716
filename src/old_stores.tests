// Reads a store that an earlier build wrote.
import codec
import server/scenarios { run_command, write_file }
import ./commands { minute, output_of, with_machine }

// From before checksums had a salt: the tables a and b, of one record each, and their join, plan.
const unsalted_store: List<(Text, Text)> = [
  (
    "catalog",
    """
      d801834d2f033310a8644161838f90b692fbc96245737461727443656e648302c7fcfaa9fd00183e0101416283
      8f90b692fbc96245737461727443656e648302c7fcfaa9fd00183e0201046244706c616e834e852d8d2fea83d7
      29465ae991a105733fcb652a6aaedd7df301187c00018302c7fcfaa9fd00188303a102aa0ac0ab6082241ff461
      1f006073cc0c4484033effff16a9c1dcdc60824d2ffacf624161416201a2038f90b692fbc96245737461727443
      656e648302c7fcfaa9fd00183e01016245737461727443656e648302c7fcfaa9fd00183e02012413eff3
      """,
  ),
  (
    "data/1.frames",
    """
      390024711077640600006a343477640600323032372d30312d30375430393a30303a30305a2c323032372d3031
      2d30375430393a31303a30305acce40872
      """,
  ),
  (
    "data/2.frames",
    """
      3900c752227764060000b0f75777640600323032372d30312d30375430393a30353a30305a2c323032372d3031
      2d30375430393a32303a30305a51ffffee
      """,
  ),
  (
    "data/3.frames",
    """
      7e323032372d30312d30375430393a30353a30305a2c323032372d30312d30375430393a31303a30305a2c3230
      32372d30312d30375430393a30303a30305a2c323032372d30312d30375430393a31303a30305a2c323032372d
      30312d30375430393a30353a30305a2c323032372d30312d30375430393a32303a30305a0a1a61715f
      """,
  ),
]

fn write_store(files: [(Text, Text)]) {
  for (name, hex) in files {
    write_file("db/{name}", codec.from_hex(hex.replace("\n", "")) else panic("it's hex"))
  }
}

test "a store with no salts can be shown, and its tables joined with new ones" with scenarios {
  with_machine(() => {
    write_store(unsalted_store)
    sources = "{minute(0)},{minute(10)},{minute(5)},{minute(20)}"
    expect output_of("db show plan").lines()[1..] == ["{minute(5)},{minute(10)},{sources}"]
    expect output_of("db show plan --from {minute(9)}") == output_of("db show plan")
    expect output_of("db show plan --from {minute(10)}").lines().size == 1

    new_row = "{minute(7)},{minute(30)}"
    _ = output_of("db load c -", "start,end\n{new_row}\n")
    _ = output_of("db join other a b c")
    expect output_of("db show other").lines()[1..]
      == ["{minute(7)},{minute(10)},{sources},{new_row}"]
  })
}

// From before --match: a has records at the sites x and y, and b has one at y that overlaps both.
// Their join, plan, was killed after the first of its three slices.
const unmatched_store: List<(Text, Text)> = [
  (
    "catalog",
    """
      8203834d2f033310a8644161838f90b692fbc963447369746545737461727443656e64848fb502c7fcfaa9fd1b
      5069ba4a00188001024162838f90b692fbc963447369746545737461727443656e64848fb502c7fcfaa9fd1bea
      67cb490018400201056244706c616e834e852d8d2fea83d729465ae991a105733fcb652a6aaedd7df301188000
      01848fb502c7fcfaa9fd1b2797136f00188804a302aa0ac0ab6082241ff4611e006a34347764063effff16a9c1
      dcdca202b69243d1848fb502c7fcfaa9fd1b38ed4411184018400300848fb502c7fcfaa9fd1b38ed4411190001
      1840030182241ff4611e0053d9697764061e006a3434776406a102b69243d1848fb502c7fcfaa9fd1b38ed4411
      18801840030082241ff4611f006073cc0c4484031e0053d96977640660824d2ffacf624161416201a2038f90b6
      92fbc963447369746545737461727443656e64848fb502c7fcfaa9fd1b5069ba4a001880010263447369746545
      737461727443656e64848fb502c7fcfaa9fd1bea67cb490018400201f93abf38
      """,
  ),
  (
    "data/1.frames",
    """
      3b0024711077640600006a343477640600782c323032372d30312d30375430393a30303a30305a2c323032372d
      30312d30375430393a31303a30305a30ca41643b00b0f7577764060000f6ba7b77640600792c323032372d3031
      2d30375430393a32303a30305a2c323032372d30312d30375430393a33303a30305a183baff7
      """,
  ),
  (
    "data/2.frames",
    """
      3b00c75222776406000053d96977640600792c323032372d30312d30375430393a30353a30305a2c323032372d
      30312d30375430393a32353a30305a0ce81a75
      """,
  ),
  (
    "data/3.frames",
    """
      3b0024711077640600006a343477640600782c323032372d30312d30375430393a30303a30305a2c323032372d
      30312d30375430393a31303a30305a2caabfd43b00b0f7577764060000f6ba7b77640600792c323032372d3031
      2d30375430393a32303a30305a2c323032372d30312d30375430393a33303a30305a045b51473b00b0f7577764
      060000f6ba7b77640600792c323032372d30312d30375430393a32303a30305a2c323032372d30312d30375430
      393a33303a30305ab3fe61503b00c75222776406000053d96977640600792c323032372d30312d30375430393a
      30353a30305a2c323032372d30312d30375430393a32353a30305aed4798213b00c75222776406000053d96977
      640600792c323032372d30312d30375430393a30353a30305a2c323032372d30312d30375430393a32353a3030
      5aee6fe902
      """,
  ),
  (
    "data/4.frames",
    """
      8201323032372d30312d30375430393a30353a30305a2c323032372d30312d30375430393a31303a30305a2c78
      2c323032372d30312d30375430393a30303a30305a2c323032372d30312d30375430393a31303a30305a2c792c
      323032372d30312d30375430393a30353a30305a2c323032372d30312d30375430393a32353a30305a0ad6f641
      ae
      """,
  ),
]

test "a store from before --match can resume its join, and match its tables" with scenarios {
  with_machine(() => {
    write_store(unmatched_store)
    expect output_of("db list").ends_with("unfinished, with 1 window from 1 of 3 slices\n")
    expect run_command("db join plan a b --match site").stderr.contains("drop it first")

    b = "y,{minute(5)},{minute(25)}"
    mixed = "{minute(5)},{minute(10)},x,{minute(0)},{minute(10)},{b}"
    agreeing = "{minute(20)},{minute(25)},y,{minute(20)},{minute(30)},{b}"
    expect output_of("db show plan --until {minute(10)}").lines()[1..] == [mixed]
    expect output_of("db join plan a b") == "2 windows from 3 slices\n"
    expect output_of("db show plan").lines()[1..] == [mixed, agreeing]

    _ = output_of("db join matched a b --match site")
    expect output_of("db show matched").lines()[1..] == [agreeing]
  })
}
