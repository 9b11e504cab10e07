// A slow, plain index, written from SPEC.md and README.md. It calls nothing of the server's, and
// scenes/against_model.tests compares the two. A record is a number here, and a work is a sorted
// list of them.

pub data Model {
  cites: List<List<Int>> = [],
  works: List<List<Int>> = [],
  distinct: List<(Int, Int)> = [],
  retracted: List<Int> = [],
  titles: List<Text> = [],
  released: Int = 0,  // How many of the records an earlier edition has.
}

pub fn Model.add(edit self, title: Str, cites: [Int]) {
  @titles.push(title)
  @works.push([@cites.size])
  @cites.push(copy cites)
}

pub fn Model.work_of(self, record: Int) -> List<Int> {
  @works.first_where(work => work.has(record)) else panic("every record is in a work")
}

// The model after a decision, or none if it has to be refused.
pub fn Model.after(self, action: Str, records: [Int], title: Str) -> Model? {
  var next = copy self
  work = @work_of(records[0])
  match action {
    "merge" => {
      other = @work_of(records[1])
      if work == other { return none }
      next.works = @works.filter(it => it != work and it != other) + [(work + other).sorted()]
    }
    "split" => {
      (moved, left) = (work.filter(it => records.has(it)), work.filter(it => not records.has(it)))
      if left.is_empty() or not records.all(it => work.has(it)) { return none }
      next.works = @works.filter(it => it != work) + [moved, left]
    }
    "distinct" => {
      pair = (min(records[0], records[1]), max(records[0], records[1]))
      if @distinct.has(pair) { return none }
      next.distinct.push(pair)
    }
    "retract" => {
      if @retracted.has(records[0]) { return none }
      next.retracted.push(records[0])
    }
    "retitle" => {
      if records[0] >= @released { return none }
      next.titles[records[0]] = title
    }
    else => {
      if not @retracted.has(records[0]) { return none }
      next.retracted.retain(it => it != records[0])
    }
  }

  if next.distinct.any(((a, b)) => next.work_of(a).has(b)) { none } else { next }
}

// The distinct works that refer to this record's work.
pub fn Model.citing(self, record: Int) -> List<List<Int>> {
  work = @work_of(record)
  @works.filter(
    other => other != work and other.any(it => @cites[it].any(cited => work.has(cited)))
  )
}

// The records of `from` that refer to `to`, and the records of `to` that they refer to.
pub fn Model.links(self, from: [Int], to: [Int]) -> (List<Int>, List<Int>) {
  (
    from.filter(citing => to.any(cited => @cites[citing].has(cited))),
    to.filter(cited => from.any(citing => @cites[citing].has(cited))),
  )
}

pub fn Model.is_retracted(self, work: [Int]) -> Bool { work.any(it => @retracted.has(it)) }

// An edition. `steps` has the model after its new records, and then after each of its decisions.
pub data ModelEdition {
  steps: List<Model>,
  decisions: List<ModelDecision>,
  identifiers: List<Identifier>,
}

pub data ModelDecision { id: Int, action: Text, records: List<Int>, title: Text? }

// The model at the start of a draft, and after each of its decisions until one is refused.
pub fn Model.steps(self, draft: [ModelDecision]) -> List<Model> {
  var steps: List<Model> = [self]
  for at, it in draft {
    steps.push(steps[at].after(it.action, it.records, it.title else "") else break)
  }

  steps
}

// The first of a draft's decisions that depends on the one at `withdrawn`. Without that one it
// would be refused, or it's a merge whose work would hold a record that it doesn't now.
pub fn Model.first_dependent(self, draft: [ModelDecision], withdrawn: Int) -> Int? {
  rest = draft.filter(it => it != draft[withdrawn])
  (now, then) = (@steps(draft), @steps(rest))
  for at in withdrawn..rest.size {
    made = (then.get(at + 1) else return rest[at].id).work_of(rest[at].records[0])
    intended = now[at + 2].work_of(rest[at].records[0])
    if rest[at].action == "merge" and made.any(it => not intended.has(it)) { return rest[at].id }
  }

  none
}

// The records that an identifier names, or last named.
pub data Identifier { status: Text, records: List<Int> }

// What comes before the first edition.
pub fn empty_edition() -> ModelEdition {
  ModelEdition { steps: [Model {}], decisions: [], identifiers: [] }
}

pub fn ModelEdition.model(self) -> Model { @steps[@steps.size - 1] }

// The current works that hold any of these records, in order.
pub fn ModelEdition.holding(self, records: [Int]) -> List<Text> {
  var ids = List<Text>()
  for at, it in @identifiers {
    if it.status == "current" and it.records.any(record => records.has(record)) {
      ids.push("W{at + 1}")
    }
  }

  ids
}

// The works that cite these records' work, by their identifiers' numbers, in order.
pub fn ModelEdition.citers(self, work: [Int]) -> Map<Int, List<Int>> {
  var citers = Map<Int, List<Int>>()
  citing = @model().citing(work[0])
  for at, it in @identifiers {
    if it.status == "current" and citing.has(it.records) { citers[at + 1] = it.records }
  }

  citers
}

// The identifiers once `model` is released. W1 comes first.
pub fn next_identifiers(earlier: [Identifier], model: Model) -> List<Identifier> {
  var next = List<Identifier>()
  for it in earlier {
    work = model.work_of(it.records[0])
    next.push(
      if it.status != "current" {
        it
      } else if not it.records.all(record => work.has(record)) {
        Identifier { ..it, status: "split" }
      } else if next.has(Identifier { status: "current", records: work }) {
        Identifier { ..it, status: "merged" }
      } else {
        Identifier { status: "current", records: work }
      }
    )
  }

  for work in model.works.sorted() {
    next.push_unique(Identifier { status: "current", records: work })
  }

  next
}
