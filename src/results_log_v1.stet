// Reads the results that version 1 wrote: a scene, and then batches that had each result's whole
// spot. The next search writes such a file again.
part of results_log

const label_1 = "{first_words} 1\n"

data BatchV1 { results: List<Result> }

BatchV1 is Bytes { is_saved = true }

fn decode_version_1(file: [u8]) -> Found? {
  contents = frames.read(label_1, file)
  scene = try bytes.try_decode<Scene>(try contents.payloads.first())
  var others = List<Result>()
  for payload in contents.payloads[1..] {
    others.append((try bytes.try_decode<BatchV1>(payload)).results)
  }

  saved = Saved { scene, spots: SpotTable.of([]), shades: [], others }
  Found { saved, is_damaged: not contents.is_whole, writer: none }
}
