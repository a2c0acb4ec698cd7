import system { Disk, FakeDisk, Fs }
import ./designs

with Fs, Disk, FileInfo, FileControl = FakeDisk.new()

test "any damage to the tables is noticed, whether or not the designs are wanted" {
  design = designs.Design { name: "open", alterations: [:take_away("b0")] }
  stored = Site { designs: each([], [design]) }
  change_site("db", may_create: true, (edit site) => site = stored)
  expect load_site("db") == stored
  expect load("db", with_designs: false)
    == Loaded { site: Site {}, design_names: stored.designs.map(it => it.name) }

  whole = io.read("db/site.db")
  with_designs = each(false, true)
  for at in 0..whole.size {
    var flipped = copy whole
    flipped[at] ^= 1
    for file in [flipped, copy whole[..at], whole + whole[at..]] {
      Fs.files["db/site.db"] = file
      expect load("db", with_designs) fails Unusable.damaged
    }
  }
}
