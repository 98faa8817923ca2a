// Reads one instruction, and adds what it asks to the amendment.
part of wording

// It takes three words to tell, since a wrapped line of prose may well begin "add 20 hours".
fn Words.is_at_instruction(self, ahead: Size = 0) -> Bool {
  if not @sees_verb(ahead) or not has_digit(@peek(ahead + 1)) { return false }
  @sees_preposition(ahead + 2)
    or (@sees("move", ahead) and @sees_pro_rata(ahead + 2) and @sees_preposition(ahead + 4))
}

fn Words.sees_verb(self, ahead: Size = 0) -> Bool {
  @sees("move", ahead) or @sees("cut", ahead) or @sees("add", ahead)
}

fn Words.sees_pro_rata(self, ahead: Size = 0) -> Bool {
  @sees("pro", ahead) and @sees("rata", ahead + 1)
}

fn Words.sees_preposition(self, ahead: Size) -> Bool { @sees("from", ahead) or @sees("to", ahead) }

// What makes two instructions the same. `source` and `target` are the keys of the lines that give
// and get the money, so a "to reserves" or "from reserves" leaves no trace.
data Gist {
  verb: Text,
  amount: Cents,
  source: Text? = none,
  pro_rata_sources: List<Text> = [],  // sorted, since their order doesn't count
  target: Text? = none,
}

fn Words.instruction(edit self, lines: Map<Text, Line>, edit amendment: Amendment) -> Gist {
  proved require @is_at_instruction()
  claim @all == old @all
  claim if succeeds and keeps_quotes(@all, old @at, old amendment.changes) {
    keeps_quotes(@all, @at, amendment.changes)
  }

  verb = @peek().trim_chars(punctuation).lower_ascii()
  amount = money.parse(@peek(1)) else fail Problem.bad_amount(@peek(1))
  if amount == 0 { fail Problem.moves_nothing }
  @first = @at
  @at += 2
  var gist = Gist { verb, amount }
  if @sees_pro_rata() {
    @at += 2
    sources = @sources(lines, edit amendment)
    gist.pro_rata_sources = sources.map(source => source.key).sorted()
    take_shares(amount, sources, edit amendment)
    gist.target = @place("to", amount, lines, edit amendment)
    if sources.first_where(source => source.key == gist.target) is some(both) {
      fail Problem.source_is_destination(both.name)
    }
  } else if verb == "move" {
    gist.source = @place("from", -amount, lines, edit amendment)
    if @has_second_source(lines) { fail Problem.not_pro_rata }
    gist.target = @place("to", amount, lines, edit amendment)
    if gist.target == gist.source { fail Problem.moves_nothing }
  } else {
    if verb == "cut" {
      gist.source = @line("from", -amount, edit amendment)
    } else {
      gist.target = @line("to", amount, edit amendment)
    }

    if not @is_after_full_stop() {
      if @sees("funded") and @sees("from", 1) and @sees("reserves", 2) { @at += 1 }
      _ = @reserves(amount, edit amendment)
    }
  }

  if @instruction_runs_on() { fail Problem.extra_word(@peek()) }
  gist
}

// Reads the sources of a pro rata move, from its "from" up to its "to". No share is known until
// they've all been read, so each is added with just its quote.
fn Words.sources(edit self, lines: Map<Text, Line>, edit amendment: Amendment) -> List<Change> {
  claim @all == old @all
  claim if succeeds and keeps_quotes(@all, old @at, old amendment.changes) {
    keeps_quotes(@all, @at, amendment.changes)
  }

  claim if succeeds { result.size >= 2 and are_distinct(result) }

  if not @sees("from") { fail @lack_of("from") }
  @at += 1
  var sources = List<Change>(), keys = Set<Text>()
  loop {
    invariant are_distinct(sources) and every listed in sources { keys.has(listed.key) }

    if @lists_reserves(lines) { fail Problem.reserves_as_source }
    if @unquoted_source(0, lines) is some(name) { fail Problem.no_quote(name) }
    source = @quoted_line(0, edit amendment)
    if not keys.add(source.key) { fail Problem.source_twice(source.name) }
    sources.push(source)

    if @peek() == "," { @at += 1 }
    if @sees("to") { break }
    if @sees("and") {
      @at += 1
    } else if not @all[@at - 1].text.ends_with(",") {
      fail @lack_of("to")
    }
  }

  if sources is [only] { fail Problem.one_source(only.name) }
  sources
}

spec fn are_distinct(sources: [Change]) -> Bool {
  every i in 0..sources.size {
    every j in 0..i { sources[i].key != sources[j].key }
  }
}

fn take_shares(amount: Cents, sources: [Change], edit amendment: Amendment) {
  proved require are_distinct(sources)

  // Each source's line falls by its own share, and no other line's rise changes.
  spec before = old amendment.changes
  claim if succeeds {
    pro_rata.shares(amount, sources.map(source => source.quoted)) is some(due)
      and every at, source in sources {
        budget.rise_of(amendment.changes, source.key)
          == budget.rise_of(before, source.key) - due[at]
      }
  }

  claim every key: Text {
    sources.any(source => source.key == key)
      or budget.rise_of(amendment.changes, key) == budget.rise_of(before, key)
  }

  shares =
    pro_rata.shares(amount, sources.map(source => source.quoted)) else fail Problem.sources_all_zero
  for at, source in sources {
    if not amendment.add(Change { ..source, by: -shares[at], is_only_quoted: shares[at] == 0 }) {
      panic("the amendment already has this quote")
    }
  }
}

// Reads one end of a move. Returns its line's key, or none for reserves.
fn Words.place(
  edit self,
  preposition: Str,
  by: Cents,
  lines: Map<Text, Line>,
  edit amendment: Amendment,
) -> Text? {
  proved require preposition is "from" | "to"
  claim @all == old @all
  claim if succeeds and keeps_quotes(@all, old @at, old amendment.changes) {
    keeps_quotes(@all, @at, amendment.changes)
  }

  if preposition == "from" and @sees("from") and @unquoted_source(1, lines) is some(name) {
    fail Problem.no_quote(name)
  }

  if @sees(preposition) and not @has_longer_name() and @reserves(by.abs(), edit amendment) {
    return none
  }

  @line(preposition, by, edit amendment)
}

// Whether a name goes on after its first word, as in "from Reserves study (currently 1,200)".
fn Words.has_longer_name(self) -> Bool {
  next = @all.get(@at + 2) else return false
  if ends_in_punctuation(@peek(1)) or @sees("to", 2) { return false }

  // A new line may be the rest of a wrapped name, and then it leads up to a quote.
  next.starts is :nothing or @quoted_figure(@end_of_name(2)) is not none
}

// Reads "from reserves" or "to reserves", and returns false if neither is next.
fn Words.reserves(edit self, amount: Cents, edit amendment: Amendment) -> Bool {
  claim @all == old @all
  claim if keeps_quotes(@all, old @at, old amendment.changes) {
    keeps_quotes(@all, @at, amendment.changes)
  }

  if not @sees("reserves", 1) { return false }
  if @sees("from") {
    amendment.transfer.from_reserves += amount
  } else if @sees("to") {
    amendment.transfer.to_reserves += amount
  } else {
    return false
  }

  @at += 2
  true
}

// Reads words such as "from Parks (currently 1,200)", and returns the line's key.
fn Words.line(edit self, preposition: Str, by: Cents, edit amendment: Amendment) -> Text {
  proved require preposition is "from" | "to"
  claim @all == old @all
  claim if succeeds and keeps_quotes(@all, old @at, old amendment.changes) {
    keeps_quotes(@all, @at, amendment.changes)
  }

  if not @sees(preposition) { fail @lack_of(preposition) }
  @at += 1
  @quoted_line(by, edit amendment).key
}

// Reads words such as "Parks (currently 1,200)", and returns the change that it added.
fn Words.quoted_line(edit self, by: Cents, edit amendment: Amendment) -> Change {
  claim @all == old @all
  claim if succeeds and keeps_quotes(@all, old @at, old amendment.changes) {
    keeps_quotes(@all, @at, amendment.changes)
  }

  name = @name()
  if not @sees("(currently") { fail Problem.no_quote(name) }
  figure = @quoted_figure() else fail Problem.no_quote(name)
  quoted = money.parse(figure) else fail Problem.bad_amount(figure)
  if not @peek(1).trim_chars(punctuation).ends_with(")") { fail Problem.extra_word(@peek(1)) }
  @at += 2

  change = Change { key: budget.key(name), name, quoted, by, is_only_quoted: by == 0 }
  if not amendment.add(change) { fail Problem.two_quotes(name) }
  change
}

fn Words.name(edit self) -> Text {
  end = @end_of_name()
  name = @phrase(0, end)
  @at += end
  name
}

// Returns how far ahead a name stops, if it has got as far as `ahead`.
fn Words.end_of_name(self, ahead: Size = 0) -> Size {
  claim every at in @at + ahead..@at + result { at < @all.size and not opens_quote(@all[at].text) }

  var end = ahead
  while @all.get(@at + end) is some(word) and word.starts is not :paragraph {
    if @sees("(currently", end) or @is_at_instruction(end) { break }
    end += 1
  }

  end
}
