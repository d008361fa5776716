// Reads a store that an earlier build wrote.
import codec
import server/scenarios { write_file }
import ./commands { minute, output_of }
import ./main as tool

// From before checksums had a salt: the tables a and b, of one record each, and their join, plan.
const unsalted_store: List<(Text, Text)> = [
  (
    "catalog",
    """
      d801834d2f033310a8644161838f90b692fbc96245737461727443656e648302c7fcfaa9fd00183e0101416283
      8f90b692fbc96245737461727443656e648302c7fcfaa9fd00183e0201046244706c616e834e852d8d2fea83d7
      29465ae991a105733fcb652a6aaedd7df301187c00018302c7fcfaa9fd00188303a102aa0ac0ab6082241ff461
      1f006073cc0c4484033effff16a9c1dcdc60824d2ffacf624161416201a2038f90b692fbc96245737461727443
      656e648302c7fcfaa9fd00183e01016245737461727443656e648302c7fcfaa9fd00183e02012413eff3
      """,
  ),
  (
    "data/1.frames",
    """
      390024711077640600006a343477640600323032372d30312d30375430393a30303a30305a2c323032372d3031
      2d30375430393a31303a30305acce40872
      """,
  ),
  (
    "data/2.frames",
    """
      3900c752227764060000b0f75777640600323032372d30312d30375430393a30353a30305a2c323032372d3031
      2d30375430393a32303a30305a51ffffee
      """,
  ),
  (
    "data/3.frames",
    """
      7e323032372d30312d30375430393a30353a30305a2c323032372d30312d30375430393a31303a30305a2c3230
      32372d30312d30375430393a30303a30305a2c323032372d30312d30375430393a31303a30305a2c323032372d
      30312d30375430393a30353a30305a2c323032372d30312d30375430393a32303a30305a0a1a61715f
      """,
  ),
]

test "a store with no salts can be shown, and its tables joined with new ones" with scenarios {
  scenarios.run(tool.main, autostart: false, () => {
    for (name, hex) in unsalted_store {
      write_file("db/{name}", codec.from_hex(hex.replace("\n", "")) else panic("it's hex"))
    }

    sources = "{minute(0)},{minute(10)},{minute(5)},{minute(20)}"
    expect output_of("db show plan").lines()[1..] == ["{minute(5)},{minute(10)},{sources}"]

    new_row = "{minute(7)},{minute(30)}"
    _ = output_of("db load c -", "start,end\n{new_row}\n")
    _ = output_of("db join other a b c")
    expect output_of("db show other").lines()[1..]
      == ["{minute(7)},{minute(10)},{sources},{new_row}"]
  })
}
