import random

type Entry { name: Name, mention: Size }

fn plain_find(entries: [Entry], name: Name) -> Size? {
  same_word = entries.filter(entry => entry.name.word == name.word)
  exact = same_word.first_where(entry => entry.name == name)
  exact?.mention else same_word.min_by(entry => entry.name.spelling)?.mention
}

test "directories agree with plain lists, and none changes once it's made" (seed: u64) {
  var rng = random.new(seed)
  (words, spellings) = (rng.between(1, 20), rng.between(1, 3))
  names = List.filled_by(words * spellings, at => Name { word: at % words, spelling: at / words })

  var directories = Directories(names)
  var made: List<(Directory, List<Entry>)> = [(empty, [])]
  for mention in 0..names.size {
    name = names[rng.below(names.size)]
    made.push((directories.single(name, mention), [Entry { name, mention }]))
  }

  for _ in 0..60 {
    (first, ones) = made[max(made.size - 1 - rng.below(4), 0)]
    (second, others) = made[rng.below(made.size)]
    if rng.chance(0.5) {
      added = others.filter(other => not ones.any(one => one.name == other.name))
      made.push((directories.merged(first, second), ones + added))
    } else {
      added = others.filter(other => not ones.any(one => one.name.word == other.name.word))
      made.push((directories.layered(first, second), ones + added))
    }
  }

  for (directory, entries) in made {
    expect names.all(name => directories.find(directory, name) == plain_find(entries, name))
  }
}
