// Indexes the words that are both a column's name and a column's alias somewhere in a statement.

import ./names { Name, fit }
import ./outline { Outline }

pub type ColumnWords {
  is_followed: List<Bool>,                  // For each word, whether it's one of those.
  aggregates: Set<Size> = Set(),            // Those that are an aggregate's alias somewhere.
  reads: Set<(SelectLists, Size)> = Set(),  // Those that select lists read, with no qualifier.
}

// The select list of one query, or those of all the queries that have one `compound`.
pub type SelectLists = of_query(Size) | of_union(Size)

pub fn ColumnWords.new(outline: Outline, names: [Name]) -> ColumnWords {
  proved require fit(names, outline.mentions)

  var words = ColumnWords { is_followed: find_followed_words(outline, names) }
  for index, mention in outline.mentions {
    if not words.may_refer_to_alias(names[index]) { continue }

    word = names[index].word
    if mention.names_aggregate { words.aggregates.add(word) }
    if mention.use == :column and mention.clause == :select_list {
      words.reads.add((:of_query(mention.query), word))
      words.reads.add((:of_union(outline.queries[mention.query].compound), word))
    }
  }

  words
}

fn find_followed_words(outline: Outline, names: [Name]) -> List<Bool> {
  proved require fit(names, outline.mentions)

  var is_alias = List.filled(names.size, false), is_followed = List.filled(names.size, false)
  for index, mention in outline.mentions {
    if mention.use == :column_alias { is_alias[names[index].word] = true }
  }

  for index, mention in outline.mentions {
    word = names[index].word
    if mention.use is :column | :member { is_followed[word] = is_alias[word] }
  }

  is_followed
}

pub fn ColumnWords.may_refer_to_alias(self, name: Name) -> Bool {
  @is_followed.get(name.word) == true
}

pub fn ColumnWords.may_name_aggregate(self, name: Name) -> Bool { @aggregates.has(name.word) }

pub fn ColumnWords.is_read_by(self, lists: SelectLists, name: Name) -> Bool {
  @reads.has((lists, name.word))
}
