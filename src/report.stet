// The log, and the list of rejections that the clerk reads out.
import printf
import time
import ./budget { Change, Line, Rejection }
import ./email { Envelope }
import ./ledger { Entry, Ledger, Reason }
import ./mailbox { Mailbox }
import ./money
import ./receipt
import ./rulings { Kind, Ruling }
import ./spaces
import ./wording

pub fn summary(week: Ledger, mail: Mailbox) -> List<Text> {
  var lines: List<Text> = [results_summary(week, mail)]
  if week.rulings_file is :given(_) { lines.push(rulings_summary(week)) }
  lines
}

fn results_summary(week: Ledger, mail: Mailbox) -> Text {
  (accepted, rejected) = (week.accepted_count(), week.rejected_count())
  "{accepted} accepted, {rejected} rejected, {mail.set_aside.size} set aside unread."
    + " Revenue and spending are each {money.text(week.budget.revenue())},"
    + " and reserves hold {money.text(week.budget.reserves.balance)}."
}

fn rulings_summary(week: Ledger) -> Text {
  counts =
    Kind.all.map(kind => "{week.entries.count(entry => entry.ruling?.kind == kind)} {kind.label}")
  numbers = week.affected().map(number => "{number}")
  affected = if numbers.is_empty() { Text("none") } else { numbers.join(", ") }
  "Rulings: {counts.join(", ")}. Also affected: {affected}."
}

pub fn log(week: Ledger, mail: Mailbox) -> Text {
  var lines = summary(week, mail)
  if not receipt.is_timed(mail.letters) {
    lines.push("The mailbox doesn't say when every amendment arrived, so its own order was used.")
  }

  for at, entry in week.entries {
    lines.push("")
    lines.push(title(at + 1, entry))
    lines.append(details(week, entry).map(line => "  {line}"))
    if week.is_reversed(at + 1) {
      lines.push("  {if week.is_affected(at + 1) { "Affected. " } else { "" }}{reversal(entry)}")
    }
  }

  add_section(edit lines, "Set aside unread", mail.set_aside)
  copies = mail.copies.sorted_by(envelope => envelope.position)
  add_section(edit lines, "Passed over as copies of amendments above", copies)
  page(lines)
}

fn title(number: Int, entry: Entry) -> Text { "Amendment {number}, from {entry.letter.councillor}" }

fn reversal(entry: Entry) -> Text {
  otherwise = if entry.is_accepted() { "rejected" } else { "accepted" }
  "It would have been {otherwise} without the rulings."
}

fn add_section(edit lines: List<Text>, heading: Str, envelopes: [Envelope]) {
  if not envelopes.is_empty() { lines.extend(["", heading]) }
  for envelope in envelopes { lines.push("  {describe(envelope)}") }
}

fn details(week: Ledger, entry: Entry) -> List<Text> {
  var lines: List<Text> = [describe(entry.letter.envelope)]
  if not entry.letter.subject.is_empty() { lines.push("Subject: {entry.letter.subject}") }
  if entry.ruling is some(ruling) { lines.append(ruling_lines(ruling)) }
  match entry.outcome {
    :undecided => lines.push("Neither accepted nor rejected.")
    :rejected(reason) => lines.push(explain(week, reason).sentences("Rejected"))
    :accepted(changes, transfer, total) => {
      lines.push("Accepted.")
      for change in changes {
        if change.is_only_quoted { continue }
        figures = "{money.text(change.quoted)} to {money.text(change.quoted + change.by)}"
        lines.push("{week.budget.lines[change.key].name}: {figures}")
      }

      if transfer.from_reserves > 0 {
        lines.push("From reserves: {money.text(transfer.from_reserves)}")
      }

      if transfer.to_reserves > 0 {
        lines.push("To reserves: {money.text(transfer.to_reserves)}")
      }

      lines.push("Revenue and spending are each {money.text(total)}.")
    }
  }

  lines
}

// The bar keeps the clerk's text from passing for any other line of the log.
fn ruling_lines(ruling: Ruling) -> List<Text> {
  var lines: List<Text> = ["Ruling: {ruling.kind.label}"]
  for line in ruling.text.lines() { lines.push("| {line.replace("\t", " ")}".trim_end()) }
  lines
}

fn describe(envelope: Envelope) -> Text {
  var text = "Message {envelope.position}, from {envelope.address else "no single address"}"
  if envelope.received_at is some(at) {
    text.add(", received {time.date(at)} {time.time_of_day(at)}")
  }

  text
}

pub fn rejections(week: Ledger) -> Text {
  var paragraphs = List<Text>()
  for at, entry in week.entries {
    :rejected(reason) = entry.outcome else continue
    var paragraph = explain(week, reason).sentences("{title(at + 1, entry)}, is rejected")
    if entry.ruling?.kind == :reworded and reason is not :superseded_as_written(_) {
      paragraph.add(" It was reworded by the clerk.")
    }

    if week.is_reversed(at + 1) { paragraph.add(" {reversal(entry)}") }
    paragraphs.push(paragraph)
  }

  if paragraphs.is_empty() { paragraphs.push("No amendment was rejected.") }
  for at, entry in week.entries {
    if entry.ruling?.kind == :withdrawn { paragraphs.push("{title(at + 1, entry)}, is withdrawn.") }
  }

  for number in week.affected() {
    entry = week.entries[number - 1]
    if entry.is_accepted() {
      paragraphs.push("{title(number, entry)}, is accepted. {reversal(entry)}")
    }
  }

  paragraphs.map(paragraph => page([paragraph])).join("\n")
}

// A sender can put anything in a subject or an address, even a line break and a forged entry.
fn page(lines: [Text]) -> Text {
  lines.map(line => "{printf.replace_control_chars(line)}\n").join("")
}

// `why` is whole sentences.
data Explanation { ground: Ground? = none, why: Text }

// What an amendment is said to be rejected as.
table Ground   | label: Str {
  unreadable   | "unreadable"
  unclear      | "unclear"
  superseded   | "superseded"
  unbalanced   | "unbalanced"
  out_of_order | "out of order"
}

// `opening` is the words up to and including "rejected".
fn Explanation.sentences(self, opening: Str) -> Text {
  if @ground is some(ground) { "{opening} as {ground.label}. {@why}" } else { "{opening}. {@why}" }
}

fn explain(week: Ledger, reason: Reason) -> Explanation {
  match reason {
    :damaged(how) => Explanation { ground: :unreadable, why: "The message is damaged: {how}." }
    :unclear_author(line) => unclear(
      "The figures at or below \"{line}\" may be part of it, or may be from an earlier message."
    )
    :unclear(problem) => unclear(explain_wording(problem))
    :uncut_line(name) => unclear(
      "It names {name}, but doesn't cut that line."
        + " The councillor should write a move, or end the cut with \"to reserves\"."
    )
    :against_rules(rejection) => explain_rule(week, rejection)
    :superseded_as_written(stale) => {
      var explanation = explain_rule(week, :superseded(stale))
      explanation.why.add(
        " It was reworded by the clerk, but that can't rescue a stale quote, so it's read as written."
      )
      explanation
    }
    :out_of_order(text) => Explanation {
      ground: :out_of_order,
      why: "The reason is: \"{spaces.squeeze(text)}\"",
    }
  }
}

fn unclear(take why: Text) -> Explanation { Explanation { ground: :unclear, why } }

fn explain_rule(week: Ledger, rejection: Rejection) -> Explanation {
  match rejection {
    :superseded(stale) => Explanation {
      ground: :superseded,
      why: stale.map(quote => explain_quote(week, quote.change, quote.line)).join(" "),
    }
    :unknown_line(name) => Explanation {
      why: "The budget has no revenue or spending line called \"{name}\".",
    }
    :below_zero(change, line) => Explanation {
      why: "It takes {money.text(-change.by)} from {line.name},"
        + " which holds only {money.text(line.amount)}.",
    }
    :unbalanced(totals) => Explanation {
      ground: :unbalanced,
      why: "It would leave revenue at {money.text(totals.revenue)}"
        + " and spending at {money.text(totals.spending)}.",
    }
    :reserves_too_low(balance, needed) => Explanation {
      why: "It draws {money.text(needed)} from reserves, which hold only {money.text(balance)}.",
    }
  }
}

fn explain_quote(week: Ledger, change: Change, line: Line) -> Text {
  quote = "It quotes {money.text(change.quoted)} for {line.name}"
  figure = money.text(line.amount)
  number = line.changed_by
    else return "{quote}, but the adopted figure is {figure}, and no earlier amendment changed it."

  mover = week.entries[number - 1].letter.councillor
  "{quote}, but amendment {number}, from {mover}, changed that line to {figure}."
}

fn explain_wording(problem: wording.Problem) -> Text {
  match problem {
    :no_instruction => "It has no instruction to move, cut or add an amount."
    :bad_amount(word) => "\"{word}\" isn't an amount such as 1,200.50."
    :no_quote(name) => "It doesn't quote a figure for \"{name}\", as in \"(currently 1,200.50)\"."
    :two_quotes(name) => "It quotes two different figures for \"{name}\"."
    :stray_quote(figure) =>
      "It quotes {figure} outside any instruction to move, cut or add an amount."
    :loose_instruction(opening) =>
      "It says \"{opening}\", but not as an instruction that starts a line and quotes a figure."
    :missing_word(word) => "An instruction lacks the word \"{word}\" before a line's name."
    :misplaced_word(word, after) =>
      "After \"{after}\", an instruction should go straight on with \"{word}\" and a line's name."
    :extra_word(word) => "An instruction should have ended before \"{word}\"."
    :moves_nothing => "An instruction moves no money."
    :hedged(word) => "The sentence that leads into an instruction says \"{word}\","
      + " so the councillor may not be proposing it."
    :repeated(verb, amount) => "It repeats an instruction to {verb} {money.text(amount)}."
      + " The councillor should write it once, with the total."
    :not_pro_rata => "A move has several sources, so the councillor should add \"pro rata\""
      + " straight after its amount."
    :one_source(name) => "A pro rata move needs two or more sources, each with its quote,"
      + " but has only \"{name}\"."
    :reserves_as_source => "A pro rata move can't have reserves as a source."
    :source_twice(name) => "A pro rata move lists \"{name}\" twice as a source."
    :source_is_destination(name) =>
      "A pro rata move has \"{name}\" as both a source and its destination."
    :sources_all_zero => "A pro rata move quotes zero for all of its sources."
  }
}
