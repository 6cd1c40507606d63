// Tries rules 4, 5 and 8 of NOTES.md on drawn queries that nest.

import random
import ./helpers { collapsed_postgres, postgres, squeezed }
import ./nested_generator { Part, Statement, alias_number, draw_statement, flattened }

// Writes a statement out, with its own choice of all that shouldn't matter.
type Speller {
  rng: random.Rng,
  names: List<Text>,
  chosen: Map<Int, Text> = Map(),
  spare_repeats: Int = 0,
}

// Besides plain names, an alias can have a standard one, or one that's a keyword.
fn Speller.new(seed: u64) -> Speller {
  var rng = random.new(seed)
  var names = "t1 t2 c1 c2 at date first key year zone".words().map(name => "{name}")
  names += List.filled_by(30, index => "n{index}")
  rng.shuffle(edit names)
  Speller { rng, names }
}

fn Speller.name(self, number: Int) -> Text { @chosen.get(number) else @own_name(number) }
fn Speller.own_name(self, number: Int) -> Text { @names.get(number) else "m{number}" }

// Gives each alias the first name that leaves the statement's meaning as it is.
fn Speller.reuse_names(edit self, statement: Statement) {
  var numbers = Set.of(flattened(statement.parts).filter_map(alias_number)).keys()
  @rng.shuffle(edit numbers)
  for number in numbers {
    taken = @chosen.filter_map((other, name) => if statement.clashes.has((number, other)) {
      some(name)
    } else {
      none
    })

    @chosen[number] = @names.first_where(name => not taken.has(name)) else "m{number}"
  }
}

// Writes a repeat, in which some of the item's own aliases have new names.
fn Speller.spell_again(edit self, item: [Part]) -> Text {
  before = copy @chosen
  parts = flattened(item)
  for at, part in parts {
    if part == :optional_as and alias_number(parts[at + 1]) is some(number) and @rng.chance(0.5) {
      @chosen[number] = "again{number}"
    }
  }

  text = @spell(item)
  @chosen = before
  text
}

fn Speller.spell(edit self, parts: [Part]) -> Text {
  var words = List<Text>()
  for at, part in parts {
    words.push(match part {
      :word(word) => word
      :real(number) => "r{number}"
      :table_alias(number) | :column_alias(number) => {
        name = @name(number)
        [name, name, name.upper_ascii(), "\"{name}\""][@rng.below(4)]
      }
      :lookalike(number) => @own_name(number)
      :optional_as => if @needs_as(parts[at + 1]) or @rng.below(2) == 0 { "AS" } else { "" }
      :literal => ["1", "-2.5", "'it''s'", "$1"][@rng.below(4)]
      :repeated(item) =>
        @spell(item) + List.filled_by(@rng.below(3), _ => ", {@spell_again(item)}").join("")
      :joined(joint, item) => {
        var text = @spell(item)
        while @spare_repeats > 0 and @rng.chance(0.4) {
          @spare_repeats -= 1
          text.add(" {joint} {@spell_again(item)}")
        }

        text
      }
    })
  }

  words.join(" ")
}

fn Speller.needs_as(self, alias: Part) -> Bool {
  alias is :table_alias(number) | :column_alias(number)
    and not @name(number).bytes.any(byte => byte.is_digit())
}

// The line that NOTES.md describes, apart from its spaces and its case.
fn expected_line(statement: [Part], speller: Speller) -> Text {
  parts = flattened(statement)
  real = parts.filter_map(part => if part is :lookalike(n) { speller.own_name(n) } else { none })
  var standard = Map<Int, Text>(), line = ""
  for part in parts {
    line.add(match part {
      :word(word) => word.lower_ascii()
      :real(number) => "r{number}"
      :table_alias(number) => standard_name(edit standard, number, "t", real)
      :column_alias(number) => standard_name(edit standard, number, "c", real)
      :lookalike(number) => speller.own_name(number)
      :optional_as => "as"
      :literal => "?"
      :repeated(_) | :joined(_, _) => panic("the parts were flattened")
    })
  }

  line
}

fn standard_name(edit given: Map<Int, Text>, alias: Int, letter: Str, real: [Text]) -> Text {
  if given.get(alias) is some(name) { return name }

  used = Set.of(given.values() + real)
  var number = 1
  while used.has("{letter}{number}") { number += 1 }
  given[alias] = "{letter}{number}"
  given[alias]
}

test "every alias gets its standard name, and every real name is kept" (seeds: [u64; 4]) {
  for seed in seeds {
    parts = draw_statement(seed).parts
    var speller = Speller(seed)
    statement = speller.spell(parts)
    line = postgres(statement).replace(" ", "").lower_ascii()

    // The statement is in the comparison so that a failure shows it.
    expect (statement, line) == (statement, expected_line(parts, speller))
  }
}

// A lookalike is a real name, so it would have to stay the same while the aliases change.
fn without_lookalikes(parts: [Part]) -> List<Part> {
  parts.map(part => match part {
    :lookalike(_) => Part.real(0)
    :repeated(item) => Part.repeated(without_lookalikes(item))
    :joined(joint, item) => Part.joined(joint, without_lookalikes(item))
    else => part
  })
}

test "the names of aliases and the lengths of lists don't split a group" (seed: u64) {
  parts = without_lookalikes(draw_statement(seed).parts)
  var first = Speller(seed), second = Speller(seed +% 1)
  expect postgres(first.spell(parts)) == postgres(second.spell(parts))
}

test "an alias has its own number, however many others have its name" (seeds: [u64; 4]) {
  for seed in seeds {
    drawn = draw_statement(seed)
    parts = without_lookalikes(drawn.parts)
    var speller = Speller(seed)
    speller.reuse_names(drawn)
    statement = speller.spell(parts)
    expect (statement, squeezed(postgres(statement))) == (statement, expected_line(parts, speller))
  }
}

test "another table or column in any one place makes another group" (seed: u64) {
  parts = flattened(draw_statement(seed).parts)
  var speller = Speller(seed)
  line = postgres(speller.spell(parts))
  places = List.filled_by(parts.size, at => at).filter(at => parts[at] is :real(_) | :lookalike(_))
  for at in speller.rng.sample(places, min(places.size, 3)) {
    var changed = copy parts
    changed[at] = :real(0)
    expect postgres(speller.spell(changed)) != line
  }
}

test "with the option on, repeats that have their own aliases don't split a group" (seed: u64) {
  drawn = draw_statement(seed)
  parts = without_lookalikes(drawn.parts)
  var once = Speller(seed), often = Speller(seed +% 1)
  often.spare_repeats = 8
  if often.rng.chance(0.5) { often.reuse_names(drawn) }
  statement = often.spell(parts)
  expect (statement, collapsed_postgres(statement))
    == (statement, collapsed_postgres(once.spell(parts)))
}
