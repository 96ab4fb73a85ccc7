// What ends the line of a step, for each of a machine's rules.
import ./buffer { Buffer }
import ./rules { Rule }
import ./writing { Span }

pub data Labels { text: Buffer = Buffer(), spans: List<Span> = [], longest: Size = 0 }

pub fn Labels.new(listed: [Rule]) -> Labels {
  var labels = Labels {}
  for rule in listed {
    label = "   [{rule.name}]\n"
    labels.spans.push(Span { start: labels.text.size, size: label.size })
    labels.longest = max(labels.longest, label.size)
    labels.text.add(label)
  }

  labels
}
