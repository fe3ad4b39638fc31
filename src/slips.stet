// Passes over a NEXUS command that retip doesn't read. A slip, such as a missing semicolon or a
// stray quote, can make one swallow a later command or block, so signs of that are refused.
import scan
import ./newick

// These are the commands that are read in a TAXA or TREES block.
const known_commands: List<Text> = ["TREE", "UTREE", "TRANSLATE", "TAXLABELS", "DIMENSIONS"]

// Whitespace and NEXUS's punctuation end a token. Quotes don't, so one that's inside a token, as in
// `Darwin's` or `5'UTR`, opens no quoted text.
const token_ends = ascii_set(" \t\r\n()[]\{}/\\,;:=*`+-<>")

// A command's first token is its keyword, which a string may touch, as in `title"best tree";`.
const first_token_ends = ascii_set_where(char => token_ends.has(char) or char == '"')

// A string in double quotes has to close on its line.
const string_ends = ascii_set("\"\r\n")

// A swallowed keyword is a whole run of these. So it's found even if a stray character touches it,
// as in `#tree`, but not in `best_tree`.
const word_chars = ascii_set_where(char => char is 'a'..='z' | 'A'..='Z' | '0'..='9' | '_')

// Moves from the start of a command to its semicolon, or to the end of the file. Quoted text is
// always checked. The rest is only checked if `is_strict`, since other programs' blocks have their
// own uses for parentheses and for words such as TREE.
pub fn skip_command(edit input: scan.Scanner, is_strict: Bool) {
  command_start = input.offset()
  loop {
    _ = newick.read_filler(edit input)
    if input.is_at_end() or input.peek() == ';' { return }

    // The peek is only for speed. It saves a call for each token of a large matrix.
    start = input.offset()
    if input.peek_byte() is some('\'' | '"') and skip_quoted(edit input) {
      check_quoted(input, start)
    } else if input.peek() == '\'' {
      fail input.error("this quote isn't closed")
    } else {
      skip_token(edit input, is_first: start == command_start)
      if is_strict {
        check_unquoted(input, input.text_since(start), command_start)
      }
    }
  }
}

// A punctuation mark is a token by itself. Two calls with constant sets are faster than one with
// a chosen set.
fn skip_token(edit input: scan.Scanner, is_first: Bool) {
  token = if is_first {
    input.eat_until_one_of(first_token_ends)
  } else {
    input.eat_until_one_of(token_ends)
  }

  if token.is_empty() { _ = input.next() }
}

// Returns false if no quote comes next, or it isn't closed.
fn skip_quoted(edit input: scan.Scanner) -> Bool {
  start = input.offset()
  var ahead = input
  if ahead.eat("\"") {
    // FigTree puts strings in these. To NEXUS they're just punctuation, so one may be alone.
    _ = ahead.eat_until_one_of(string_ends)
    if ahead.eat("\"") { input = ahead }
  } else {
    while ahead.eat("'") {
      _ = ahead.eat_until('\'')
      if ahead.eat("'") { input = ahead }
    }
  }

  input.offset() > start
}

// Fails if this part of a command looks like the next one, run into it by a slip.
fn check_unquoted(input: scan.Scanner, text: Str, command_start: Size) {
  sign = sign_of_command(text) else return
  fail input.error_at(
    command_start,
    "this command has {sign} inside it (look for stray text or a missing semicolon)",
  )
}

fn sign_of_command(text: Str) -> Text? {
  var input = scan.new(text)
  loop {
    word = input.eat_while(word_chars).upper_ascii()
    if known_commands.has(word) { return word }
    if (try input.next()) is '(' | ')' { return "a parenthesis" }
  }
}

// Fails if the quoted text since `start` looks like later commands, swallowed by a stray quote.
fn check_quoted(input: scan.Scanner, start: Size) {
  keyword = keyword_after_semicolon(input.text[start..], input.offset() - start) else return
  fail input.error_at(
    start,
    "this quote runs past a semicolon to {keyword} (look for a stray quote)",
  )
}

// Finds a keyword that's the next word after a semicolon in the quoted text that `text` starts
// with. Searching from each semicolon in turn would be quadratic, so one pass serves them all.
fn keyword_after_semicolon(text: Str, quoted_size: Size) -> Text? {
  var at = 0, search = WordSearch {}

  // The search only outlasts the quoted text if a comment hides the closing quote from it, as in
  // `'90s; [Darwin's] end;`.
  while at < quoted_size or search.is_under_way() {
    word_end = text.skip(at, word_chars)
    if search.wants_word and word_end > at {
      keyword = text[at..word_end].upper_ascii()
      if known_commands.has(keyword) or keyword is "END" | "ENDBLOCK" { return keyword }
      search.wants_word = false
    }

    mark = try text.get(word_end)
    at = word_end + 1
    is_inside_quotes = at < quoted_size
    is_closing_quote = at == quoted_size
    match mark {
      ';' => search.wants_word = is_inside_quotes
      '[' if search.is_under_way() => search.enter_comment()
      ']' => search.leave_comment()
      else => if is_closing_quote { search.wants_word = false }
    }
  }

  none
}

// The search for a semicolon's next word. A comment on the way suspends it, and a semicolon in that
// comment starts a search of its own.
type WordSearch {
  wants_word: Bool = false,
  suspended: List<Bool> = [],  // This is what `wants_word` was before each comment that's open.
}

fn WordSearch.is_under_way(self) -> Bool { @wants_word or not @suspended.is_empty() }

fn WordSearch.enter_comment(edit self) {
  @suspended.push(@wants_word)
  @wants_word = false
}

fn WordSearch.leave_comment(edit self) {
  if @suspended.pop() == true { @wants_word = true }
}
