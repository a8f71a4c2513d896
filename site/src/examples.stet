// Drafts to start from. The examples' figures are made up.
import ./draft { Draft, numbered }

pub table Example | label: Str {
  homes           | "New homes by district"
  budget          | "A council's budget"
  crowds          | "Football crowds, in one column"
  poll            | "A poll that adds up to 99%"
}

// The space and the look carry over, since the next chart is for the same newspaper.
pub fn blank(last: Draft) -> Draft {
  entries = numbered([("", ""); 6])
  var next = Draft {
    ..last,
    entries,
    out_of: "",
    rest_name: "",
    headline: "",
    noun: "",
    source: "",
  }

  next.pick(none)
  next
}

pub fn Example.draft(self) -> Draft {
  chosen = match self {
    :homes => homes()
    :budget => budget()
    :crowds => crowds()
    :poll => poll()
  }

  Draft { ..chosen, source: "made-up figures" }
}

fn homes() -> Draft {
  entries = numbered([
    ("Riverside", "4,820"), ("Northgate", "3,150"), ("Old Town", "2,040"),
    ("Harbour", "1,960"), ("Hillcrest", "1,210"), ("The Marshes", "390"),
  ])

  Draft {
    entries,
    headline: "Where the new homes went",
    noun: "homes",
    symbol: :house,
    depth: "70 mm",
  }
}

fn budget() -> Draft {
  entries = numbered([
    ("Social care", "£168m"), ("Schools", "£121m"), ("Roads", "£54m"),
    ("Waste", "£38m"), ("Parks", "£22m"), ("Libraries", "£9m"),
  ])

  Draft { entries, headline: "How the council spends its money", kind: :hundred, symbol: :coin }
}

fn crowds() -> Draft {
  entries = numbered([
    ("City", "52,300"), ("United", "31,400"), ("Rovers", "18,900"),
    ("Athletic", "18,100"), ("Wanderers", "7,600"), ("Casuals", "420"),
  ])

  Draft {
    entries,
    headline: "Saturday's crowds",
    noun: "fans",
    width: "48 mm",
    depth: "110 mm",
    smallest: "6 mm",
    allows_halves: false,
    ink: :navy,
  }
}

fn poll() -> Draft {
  entries = numbered([("For", "41%"), ("Against", "41%"), ("Undecided", "17%")])
  Draft {
    entries,
    headline: "The town is split on the bypass",
    noun: "voters",
    kind: :hundred,
    width: "152 mm",
    depth: "60 mm",
    ink: :navy,
  }
}
