import ./recognition { find_details }
import ./tokens { tokenize }

type Mark = word | open | close

test "each pair of square brackets with something in it is a detail" (marks: List<Mark>) {
  var message = "", count = 0, opened = List<Int>(), pairs = List<(Int, Int)>()
  for mark in marks {
    match mark {
      :word => {
        message.add(" go ")
        count += 1
      }
      :open => {
        message.push('[')
        opened.push(count)
      }
      :close => {
        message.push(']')
        if opened.pop() is some(start) and start < count { pairs.push((start, count)) }
      }
    }
  }

  found = find_details(tokenize(message), []).map(detail => (Int(detail.start), Int(detail.end)))
  expect (message, found) == (message, pairs)
}
