const label = "test 1\n"

fn file_of(first: [u8], others: [List<u8>]) -> List<u8> {
  var file = List<u8>()
  var writer = write_file(label, [first], piece => file.extend(piece))
  for payload in others { file.append(writer.frame(payload)) }
  file
}

fn payloads_in(file: [u8]) -> List<List<u8>> {
  read(label, file).payloads.map(payload => copy payload)
}

test "frames read back, and more can follow them" (first: List<u8>, others: List<List<u8>>) {
  file = file_of(first, others)
  contents = read(label, file)
  expect contents.is_whole
  expect payloads_in(file) == [first] + others
  expect into_first_payload(label, file, first.size) == first

  var writer = copy contents.writer
  expect payloads_in(file + writer.frame([7])) == [first] + others + [[7]]
}

test "a file that's cut or changed at any byte gives just the frames before it" {
  payloads: List<List<u8>> = [[1, 2], [], [3]]
  ends = [25, 41, 58]
  var file = file_of(payloads[0], payloads[1..])
  at = each(0..58)
  if each(true, false) { file.truncate(at) } else { file[at] ^= each(1, 255) }

  expect payloads_in(file) == payloads[..ends.count(end => end <= at)]
  expect read(label, file).is_whole
    == (file.size == label.size or file.size == 25 or file.size == 41)
}

test "zeros, or a frame of another file, don't count as a frame" {
  file = file_of([1], [])
  other = file_of([2], [[9]])
  expect payloads_in(file + List.filled(64, u8(0))) == [[1]]
  expect payloads_in(file + other[file.size..]) == [[1]]
}
