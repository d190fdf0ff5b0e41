// Why one of the author's commands was refused. She gets "ERR", the name and the explanation.
pub table Refusal | explanation: Str {
  unknown_command | "the command or one of its arguments isn't valid"
  bad_article     | "an article is 1 to 1000 paragraphs of UTF-8"
  full            | "there's no room for another revision"
  no_article      | "no article has that name"
  no_revision     | "the article has no such revision"
  no_paragraph    | "the revision has no such paragraph"
  bad_range       | "a range has to go forward, and the old side has to end before the new one starts"
}
