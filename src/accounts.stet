// What the reader's claims mean: have the whole log at once, and go through it a line at a time.
part of logs

// The table has the numbers of each line that's meant as a reading, and no others, in order of
// time.
pub spec fn is_table_of(table: Table, text: [u8], format: Format) -> Bool {
  account = account_of(text.parts('\n'), format)
  account.bad_line is none
    and is_permutation(table.rows(), account.rows)
    and table.times.is_sorted()
}

// This is the first bad line in the log.
pub spec fn is_refusal_of(bad: BadLine, text: [u8], format: Format) -> Bool {
  account_of(text.parts('\n'), format).bad_line == bad
}

// What's known after some lines.
spec data Account {
  line_count: Int = 0,
  rows: List<Numbers> = [],
  has_uncertainties: Bool? = none,
  bad_line: BadLine? = none,
}

spec fn account_of(lines: [[u8]], format: Format) -> Account {
  Account {}.after_lines(lines, format)
}

spec fn Account.after_lines(self, lines: [[u8]], format: Format) -> Account {
  last = lines.last() else return self
  @after_lines(lines[..lines.size - 1], format).after_line(last, format)
}

spec fn Account.after_line(self, line: [u8], format: Format) -> Account {
  if @bad_line is not none { return self }
  number = (@line_count + 1).clamp(Int.min_value(), Int.max_value())
  next = Account { ..self, line_count: number }
  text = if number == 1 { line.strip_prefix(byte_order_mark) else line } else { line }

  // Only a proof can have a longer line.
  is_real = text.size <= Size.max_items()
  if is_real and hides_lines(text) {
    return Account { ..next, bad_line: BadLine { number, problem: :bad_ending } }
  }

  if not is_meant_as_reading(text) { return next }
  verdict: Verdict = if is_real { read_row(text, format) } else { :bad(:bad_columns) }

  match verdict {
    :bad(problem) => Account { ..next, bad_line: BadLine { number, problem } }
    :good(row) if @has_uncertainties == not row.has_uncertainty => Account {
      ..next,
      bad_line: BadLine { number, problem: format.mixed_columns() },
    }
    :good(row) => Account {
      ..next,
      rows: @rows + [row.numbers()],
      has_uncertainties: row.has_uncertainty,
    }
  }
}

spec fn Row.numbers(self) -> Numbers { (@time, @brightness, @uncertainty, @airmass) }

spec fn is_meant_as_reading(line: [u8]) -> Bool {
  has_column(line) and not (line.size <= Size.max_items() and is_heading(line))
}

// The line has something besides white space before any comment.
spec fn has_column(line: [u8]) -> Bool {
  any byte in line.cut('#').0 { not byte.is_space() }
}

spec fn whole_lines(text: [u8]) -> [[u8]] { text.parts('\n')[..text.parts('\n').size - 1] }

spec fn last_line(text: [u8]) -> [u8] { text.parts('\n')[text.parts('\n').size - 1] }

proof fn lines_join(start: Account, a: [[u8]], b: [[u8]], format: Format) {
  claim identical(
    start.after_lines(a + b, format),
    start.after_lines(a, format).after_lines(b, format),
  )
}

proof fn line_goes_on(text: [u8], more: [u8]) {
  require not more.has('\n')

  claim (text + more).parts('\n') == whole_lines(text) + [last_line(text) + more]
}

proof fn line_ends(text: [u8], rest: [u8], format: Format) {
  claim whole_lines(text + ['\n'] + rest) == text.parts('\n') + whole_lines(rest)
  claim last_line(text + ['\n'] + rest) == last_line(rest)
  claim identical(
    account_of(whole_lines(text + ['\n'] + rest), format),
    account_of(whole_lines(text), format)
      .after_line(last_line(text), format)
      .after_lines(whole_lines(rest), format),
  )

  lines_join(Account {}, text.parts('\n'), whole_lines(rest), format)
}

proof fn damage_is_final(text: [u8], more: [u8], format: Format) {
  claim if account_of(whole_lines(text), format).bad_line is not none {
    identical(account_of(whole_lines(text + more), format), account_of(whole_lines(text), format))
  }

  (first, after_first) = more.cut('\n')
  line_goes_on(text, first)
  if after_first is some(rest) {
    line_ends(text + first, rest, format)
    stays_damaged(account_of(whole_lines(text), format), whole_lines(rest), format)
  }
}

proof fn stays_damaged(start: Account, lines: [[u8]], format: Format) {
  claim if start.bad_line is not none { identical(start.after_lines(lines, format), start) }
}

proof fn last_cut(text: [u8], before: [u8], after: [u8]?) {
  require if after is some(last) { text == before + ['\n'] + last } else { true }
  require not (after else text).has('\n')

  claim whole_lines(text) == if after is none { [] } else { before.parts('\n') }
  claim last_line(text) == (after else text)
}

// A log that's accepted has one reading for each line that has a column and isn't a heading.
pub proof fn no_line_is_skipped(table: Table, text: [u8], format: Format) {
  require is_table_of(table, text, format)

  claim table.times.size == reading_lines(text.parts('\n'))

  rows_are_counted(text.parts('\n'), format)
}

pub spec fn reading_lines(lines: [[u8]]) -> Int {
  first = lines.first() else return 0
  Int(is_meant_as_reading(first.strip_prefix(byte_order_mark) else first))
    + lines[1..].count(line => is_meant_as_reading(line))
}

// Whatever is taken for a heading, a line that begins as a number does is read or refused.
pub proof fn no_number_is_passed_over(line: [u8]) {
  require line.trim_start().first() is some('0'..='9' | '+' | '-' | '.')

  claim is_meant_as_reading(line)
}

// A heading has the same effect as it would with a # before it, even if that's to be refused.
pub proof fn a_heading_is_a_comment(lines: [[u8]], heading: [u8], format: Format) {
  require heading.size < Size.max_items() and is_heading(heading)

  claim identical(
    account_of(lines + [heading], format),
    account_of(lines + [['#'] + heading], format),
  )

  comment: List<u8> = ['#'] + heading
  prove without_mark(comment) == comment
  bare = without_mark(heading)
  prove without_mark(bare) == bare and is_heading(bare)
  prove bare.trim_end().has('\r') == heading.trim_end().has('\r')
  prove not begins_with_letter(comment) and not has_column(comment)
}

proof fn rows_are_counted(lines: [[u8]], format: Format) {
  claim if account_of(lines, format).bad_line is none {
    account_of(lines, format).line_count == min(lines.size, Int.max_value())
      and account_of(lines, format).rows.size == reading_lines(lines)
  }

  if lines.size > 0 { rows_are_counted(lines[..lines.size - 1], format) }
}

// The lines before the one that's blamed would be accepted, and with that one they wouldn't.
pub proof fn the_first_bad_line_is_named(lines: [[u8]], format: Format) {
  require lines.size <= Int.max_value()

  claim if account_of(lines, format).bad_line is some(bad) {
    1 <= bad.number <= lines.size
      and account_of(lines[..bad.number - 1], format).bad_line is none
      and account_of(lines[..bad.number], format).bad_line == bad
  }

  if lines.size > 0 {
    the_first_bad_line_is_named(lines[..lines.size - 1], format)
    rows_are_counted(lines[..lines.size - 1], format)
  }
}

spec fn are_numbers(rows: [Numbers]) -> Bool {
  every row in rows {
    not row.0.is_nan() and not row.1.is_nan() and not row.2.is_nan()
  }
}

proof fn rows_are_numbers(lines: [[u8]], format: Format) {
  claim are_numbers(account_of(lines, format).rows)

  if lines.size > 0 { rows_are_numbers(lines[..lines.size - 1], format) }
}
