// A header in plain text is a run of fields, each given once. It ends at the first line that
// neither begins a field nor goes on with one.
part of header_end

// Mail programs wrap plain text at a width between these, less any ">" marks.
const narrowest_wrap = 68
const widest_wrap = 80

// A field takes the lines `start..end`. It's unlabeled if no line gives its name.
data Field { name: Text, value: Text, start: Int, end: Int, is_unlabeled: Bool = false }

// The fields that have been read from the top of these lines.
pub type PlainHeader { lines: [Text], source: Source, fields: List<Field> = [] }

// The header that these lines begin with, if they do.
pub fn plain_header(lines: [Text], source: Source) -> PlainHeader? {
  var header = PlainHeader { lines, source }
  header.read_on()

  // "From: Seattle" and "To: Boston" alone are more likely a journey than a message.
  if not header.has("from") or not ["sent", "date", "subject"].any(name => header.has(name)) {
    return none
  }

  if text_start(lines[..header.size()], source) is some(start) { header.stop_at(start) }
  header
}

// How many lines it takes.
pub fn PlainHeader.size(self) -> Int {
  last = @fields.last() else return 0

  // Text that's copied from a PDF often has a blank line after each field.
  has_gap =
    last.name != "subject" and @lines.get(last.end)?.is_blank() == true and @lines[1].is_blank()
  last.end + Int(has_gap)
}

// It's empty if there's no such field. The lines of a list of people stay apart.
pub fn PlainHeader.value(self, name: Str) -> Text {
  var value = ""
  for field in @fields {
    if field.name == name { value.add(field.value) }
  }

  value
}

fn PlainHeader.has(self, name: Str) -> Bool { @fields.any(field => field.name == name) }

fn PlainHeader.read_on(edit self) {
  while @next_field() is some(field) {
    @fields.push(field)
    while @goes_on() and not @begins_recipients() {
      edit last = @fields[@fields.size - 1]
      last.value.add("{if is_list(last.name) { "\n" } else { " " }}{@lines[last.end].trim()}")
      last.end += 1
    }
  }
}

// A line can be taken for part of a field just because more header seems to follow it. So the field
// above the text is read without any lines from there on.
fn PlainHeader.stop_at(edit self, text_start: Int) {
  last = @fields.find_last_where(it => it.start < text_start and not it.is_unlabeled)
  @fields.truncate(last else panic("the first line is a field"))
  @lines = @lines[..text_start]
  @read_on()
}

fn PlainHeader.next_field(self) -> Field? {
  start = @size()
  line = try @lines.get(start)
  if parse_field(line) is some((name, value)) {
    return if @has(name) { none } else { Field { name, value, start, end: start + 1 } }
  }

  if @fields.is_empty() or not (@begins_recipients() and @goes_on()) { return none }
  Field { name: "to", value: "\n{line.trim()}", start, end: start + 1, is_unlabeled: true }
}

fn PlainHeader.latest(self) -> read Field { @fields[@fields.size - 1] }

// Whether the line under the latest field is more of it.
fn PlainHeader.goes_on(self) -> Bool {
  line = @lines.get(@latest().end) else return false
  parse_field(line) is none and (@is_marked_as_more(line) or @is_wrapped() or @lists_more())
}

// An indent marks a line as more of a field. But text is often indented too, and nothing shows
// where a subject ends, so there another field has to follow. A long list of people is often broken
// with no indent, at a separator or an address.
fn PlainHeader.is_marked_as_more(self, line: Str) -> Bool {
  field = @latest()
  if is_indented(line) {
    return field.name != "subject" or @leads_to_field(is_indented)
  }

  is_list(field.name)
    and not line.is_blank()
    and (ends_with_separator(field.value) or field.value.ends_with("<") or line.starts_with("<"))
}

// Whether a mail program broke the field because its line was full. Text can come straight under a
// full line too, so another field has to follow.
fn PlainHeader.is_wrapped(self) -> Bool {
  field = @latest()
  var end = field.end
  while @lines.get(end) is some(line)
      and parse_field(line) is none
      and spills(@lines[end - 1], line) {
    end += 1
  }

  if end == field.end { return false }
  next = @lines.get(end) else return false
  if parse_field(next) is some((following, _)) { return following != "from" }

  // In a quotation a blank line will do, after one line that doesn't end as a sentence would.
  @source.wraps_last_field
    and field.name is "subject" | "attachments"
    and end == field.end + 1
    and next.is_blank()
    and not [".", ",", ":", "!"].any(mark => @lines[field.end].trim().ends_with(mark))
}

// Whether a line was too full for the first word of the next.
fn spills(line: Str, next: Str) -> Bool {
  word = unicode.words(next).first() else return false
  line.char_count() <= widest_wrap and line.char_count() + 1 + word.char_count() > narrowest_wrap
}

// Whether the next line has more recipients, though nothing marks it. Either it finishes a name
// that the line above had no room for, or the header goes on under it.
fn PlainHeader.lists_more(self) -> Bool {
  field = @latest()
  (above, line) = (@lines[field.end - 1], @lines[field.end])
  if not is_list(field.name) or not has_address(line) { return false }
  is_cut_in_name = has_address(above) and not ends_with_address(above) and spills(above, line)
  (is_cut_in_name and ends_with_address(line.cut_in(ascii_set(",;")).0))
    or @leads_to_field(it => is_indented(it) or (it.has('@') and not it.ends_with("wrote:")))
}

// Another person under a From line that ends the header is a recipient, though no To line says so.
fn PlainHeader.begins_recipients(self) -> Bool {
  field = @latest()
  (above, line) = (@lines[field.end - 1], @lines[field.end])
  field.name == "from"
    and ends_with_address(above)
    and not ends_with_separator(above)
    and has_address(line)
    and line.trim()[0] is not '<' | '['
    and not begins_on_behalf(line)
    and not @leads_to_field(is_indented)
}

// Whether lines of one kind come next, and then a field that the header could go on with.
fn PlainHeader.leads_to_field(self, is_between: fn(Str) -> Bool) -> Bool {
  below = @lines[@latest().end..]
  below.first_where(it => parse_field(it) is not none or not is_between(it)) is some(line)
    and parse_field(line) is some((name, _))
    and name != "from"
    and not @has(name)
}
