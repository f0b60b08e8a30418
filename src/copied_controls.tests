import ./sample_files { Typing, refusal }
import ./samples { header }

// There are few of each, so that tests often match.
table Control | subject: Str | clicks: Int | recipients: Int {
  usual       | "Our news"   | 3           | 100
  upper_case  | "Our News"   | 3           | 100
  more_clicks | "Our news"   | 4           | 100
  more_people | "Our news"   | 3           | 101
}

type Tag = question | emoji | number
data Send { control: Control, typing: Typing, first: Tag, second: Tag }

fn Send.tried(self, tag: Tag) -> Bool { tag == @first or tag == @second }

test "a file is refused just when a pooled total would have a control twice" (
  first: Send,
  second: Send,
  third: Send?,
) {
  var sends: List<Send> = [first, second]
  if third is some(last) { sends.push(last) }

  var text = copy header
  for at, send in sends {
    control = send.control
    subject = send.typing.cell(control.subject)
    text.add("Test {at},{send.first.name},One,50,2\n")
    text.add("Test {at},control,{subject},{control.recipients},{control.clicks}\n")
    text.add("Test {at},{send.second.name.upper_ascii()},Two,50,1\n")
  }

  counts_twice = Tag.all.any(tag => {
    controls = sends.filter(send => send.tried(tag)).map(send => send.control)
    Set.of(controls).size < controls.size
  })

  expect if counts_twice {
    refusal(text).contains("have an idea in common")
  } else {
    refusal(text) == "accepted"
  }
}

test "a copied control is reported on the later control's line, wherever its test began" {
  rows = """
    May,Question,Ready?,100,9
    June,control,News,100,3
    June,Emoji,Hi 🌷,100,4
    July,control,News,100,3
    July,Number,5 tips,100,4
    May,control,News,100,3
    May,Number,7 tips,100,4
    """

  expect refusal(header + rows).starts_with(`line 7: tests "May" and "July" have an idea in common`)
}
