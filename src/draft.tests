// Lets a test write a scenario by naming the fields that it sets.

// Each field holds its JSON, which needn't be a good value. With the defaults, it's a small
// scenario that leaves out all that it can.
pub data Draft {
  arrivals: Text = `[{"per_hour": 2}]`,
  stages: Text = `[{"minutes": 9}]`,
  machines: Text = "[3, 5]",
  reruns: Text? = none,
  resubmit_minutes: Text? = none,
  resubmit_from: Text? = none,
}

pub fn Draft.json(self) -> Text {
  fields = [
    field("arrivals", @arrivals),
    field("stages", @stages),
    field("machines", @machines),
    field("reruns", @reruns),
    field("resubmit_minutes", @resubmit_minutes),
    field("resubmit_from", @resubmit_from),
  ]
  `{` + fields.filter_map(text => text).join(", ") + `}`
}

fn field(name: Str, value: Str?) -> Text? { "\"{name}\": {try value}" }
