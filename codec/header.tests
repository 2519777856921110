fn written(header: Header) -> List<u8> {
  var out = List<u8>()
  header.write(edit out)
  out
}

test "each form's header, worked by hand" {
  expect written(Header { form: :plain, count: 3 }) == [6]
  expect written(Header { form: :tree, count: 3 }) == [7]
  expect written(Header { form: :tight, count: 3 }) == [1, 3]
}

test "any header comes back, and leaves what follows it" (header: Header, body: List<u8>) {
  packed = written(header) + body
  expect packed.size == header.size() + body.size

  var input = Input { rest: packed }
  expect Header.read(edit input) == header
  expect input.rest == body
}
