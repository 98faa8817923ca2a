// The parts that the tests of several rules draw their letters from.
import ./budget { Budget }
import ./budget_file
import ./samples { Effect, effect_of, effect_of_html }
import ./wording

pub table Item | title: Str       | figure: Int {
  parks        | "Parks"          | 600
  aid          | "Aid to Schools" | 300
  study        | "Reserves study" | 100
  fund         | "Reserves Fund"  | 50
}

pub type Form =
  | move(to: Item)
  | move_from_reserves
  | move_to_reserves
  | pro_rata(to: Item?)  // with Spare as its other source, and to reserves if `to` is none
  | cut
  | cut_to_reserves
  | add
  | add_from_reserves

pub type Dollars = Int where 1 <= it <= 9

pub table Bullet | mark: Str {
  plain          | ""
  dash           | "- "
  number         | "2. "
  dot            | "• "
}

pub table Prose | words: Str {
  nothing       | ""
  greeting      | "Dear Clerk,\n\n"
  reason        | "The library (currently shut) could cut waste, and add 20 hours to its week.\n"
  request       | "Please add this to the agenda.\n"
  name          | "Ann Lee\n"
}

// A whole instruction, which knows what it asks.
pub data Instruction { form: Form, item: Item, dollars: Dollars, bullet: Bullet, before: Prose }
  where form != :move(item), form != :pro_rata(item)

// It holds nothing, so the other source gives the whole amount.
pub const spare = "Spare (currently 0)"

pub fn Item.quoted(self) -> Text { "{@title} (currently {@figure})" }

pub fn Instruction.sentence(self) -> Text {
  line = @item.quoted()
  match @form {
    :move(to) => "Move {@dollars} from {line} to {to.quoted()}."
    :move_from_reserves => "Move {@dollars} from reserves to {line}."
    :move_to_reserves => "Move {@dollars} from {line} to reserves."
    :pro_rata(to) => "Move {@dollars} pro rata from {line}, and {spare}"
      + " to {to.map(item => item.quoted()) else "reserves"}."
    :cut => "Cut {@dollars} from {line}."
    :cut_to_reserves => "Cut {@dollars} from {line} to reserves."
    :add => "Add {@dollars} to {line}."
    :add_from_reserves => "Add {@dollars} to {line} from reserves."
  }
}

pub fn Instruction.placed(self, sentence: Str) -> Text {
  "{@before.words}{@bullet.mark}{sentence}\n"
}

// Whether they differ at most in the "to reserves" or "from reserves" after a cut or an addition.
pub fn Instruction.repeats(self, other: Instruction) -> Bool {
  is_same_form = match @form {
    :cut | :cut_to_reserves => other.form is :cut | :cut_to_reserves
    :add | :add_from_reserves => other.form is :add | :add_from_reserves
    else => other.form == @form
  }

  is_same_form and other.item == @item and other.dollars == @dollars
}

// Returns the budget that a letter leads to, or none if it's rejected.
pub fn outcome(letter: Str) -> Budget? {
  rows = Item.all.map(item => "{item.title},spending,{item.figure}\n").join("")
  var amended =
    budget_file.parse("line,kind,adopted\nTax,revenue,1050\n{rows}Spare,spending,0\nR,reserves,50")
  amendment = wording.parse(letter, amended.lines) catch _ { return none }
  _ = amended.amend(1, amendment) catch _ { return none }
  amended
}

// A cut stands beside the sentence, since it would still balance if the sentence were passed over.
pub fn beside_a_cut(one: Instruction, sentence: Str, comes_first: Bool) -> Text {
  cut = "Cut {one.dollars} from Parks (currently 600).\n"
  if comes_first { one.placed(sentence) + cut } else { cut + one.placed(sentence) }
}

// The ways in which an amount is put.
pub table Figure   | prefix: Str | suffix: Str {
  plain            | ""          | ""
  large            | ""          | ",000"
  signed           | "£"         | ",000.50"
  with_the         | "the "      | ""
  large_with_the   | "the "      | ",000"
  loose_sign       | "$ "        | ""
  spaced_thousands | ""          | " 000"
  with_unit        | ""          | " dollars"
}

pub fn Figure.text(self, number: Int) -> Text { "{@prefix}{number}{@suffix}" }

// An instruction that fits `adopted_budget`, without its full stop.
pub table Order | words: Str {
  cut           | "Cut 5 from Parks (currently 600)"
  saving        | "Cut 5 from Parks (currently 600) to reserves"
  move          | "Move 5 from Parks (currently 600) to Library (currently 400)"
  reserved      | "Move 5 from Parks (currently 600) to reserves"
  addition      | "Add 5 to Library (currently 400) from reserves"
  pro_rata      | "Move 5 pro rata from Parks (currently 600), Library (currently 400) to reserves"
}

// The ways in which one line can be parted from the next.
pub table Break | text: Str                  | is_html: Bool | is_blank: Bool {
  line          | "\n"                       | false         | false
  blank_line    | "\n\n"                     | false         | true
  blank_lines   | "\r\n \r\n\r\n  "          | false         | true
  tag           | "<br>"                     | true          | false
  two_tags      | "<br><br>"                 | true          | true
  block         | "</div><div>"              | true          | false
  spaced_block  | "</div>\n<div>"            | true          | true
  empty_block   | "</div><p>&nbsp;</p><div>" | true          | true
}

// Returns the effect of a letter that has this break in place of each ¶.
pub fn effect_with(gap: Break, letter: Str) -> Effect {
  text = letter.replace("¶", gap.text)
  if gap.is_html { effect_of_html("<div>{text}</div>") } else { effect_of(text) }
}

pub type Width = Int where 1 <= it <= 80
