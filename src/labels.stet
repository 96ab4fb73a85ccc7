// What ends the line of a step, for each of a machine's rules.
import ./buffer { Buffer }
import ./rules { Rule }
import ./writing { Span }

pub data Labels { text: Buffer = Buffer(), spans: List<Span> = [], longest: Size = 0 }

// Says whether each span holds the name of the rule at its position.
pub spec fn Labels.are_for(self, listed: [Rule]) -> Bool {
  @spans.size == listed.size and @text.size <= @text.bytes.size and every at, span in @spans {
    span.start + span.size <= @text.size
      and @text.bytes[span.start..span.start + span.size]
        == "   [".bytes + listed[at].name.bytes + "]\n".bytes
  }
}

pub fn Labels.new(listed: [Rule]) -> Labels {
  claim result.are_for(listed)

  var labels = Labels {}
  for rule in listed {
    label = "   [{rule.name}]\n"
    labels.spans.push(Span { start: labels.text.size, size: label.size })
    labels.longest = max(labels.longest, label.size)
    labels.text.add(label)
  }

  labels
}
