import ./samples { ann, loaded, mail }

pub fn order(file: Str) -> List<Int> {
  in_order(loaded(file).letters).map(letter => letter.envelope.position)
}

test "letters go by when they arrived, and then by the file" {
  backdated = mail(ann, "10:00", "a", "Date: Fri, 1 Jan 2027 08:00:00 +0000\n")
  expect order(backdated + mail(ann, "09:00", "b") + mail(ann, "10:00", "c")) == [2, 1, 3]
}

test "the file's order stands if a councillor's letter has no time" {
  timed = mail(ann, "10:00", "a") + mail(ann, "09:00", "b")
  expect order("{timed}From - \nFrom: {ann}\n\nc\n") == [1, 2, 3]
  expect order("{timed}From - \nFrom: eve@else.example\n\nc\n") == [2, 1]
}
