// A journal's publication pattern, which says how many issues each volume has. `v1-10x4,v11x12` is
// ten volumes of four issues, and then one of twelve.
import server/store
import ./refusal { Refusal }

// These limits have room for a daily that has run for 130 years, and for years as volume numbers.
pub const max_issues = 50_000
const max_volume_number = 9_999
const max_issues_per_volume = 999

// An issue's position in the whole run of its journal, from 0.
pub type Issue = u16 where it < max_issues

pub data Volume { number: u16, first: Issue, last: Issue } where first <= last

pub fn Volume.size(self) -> Int { Int(@last) - @first + 1 }

pub fn Volume.issue(self, number: Int) -> Issue? {
  if 1 <= number <= @size() { Issue(@first + number - 1) } else { none }
}

pub fn Volume.number_of(self, issue: Issue) -> Int { Int(issue) - @first + 1 }

// The volumes' numbers rise, but may skip. Each volume's issues follow those of the one before.
pub type Pattern { pub readonly volumes: List<Volume> }
  claim @volumes.is_empty() or @volumes[0].first == 0
  claim every i in 1..@volumes.size {
    @volumes[i - 1].number < @volumes[i].number and @volumes[i - 1].last + 1 == @volumes[i].first
  }

pub Pattern is store.Row, Equal

// The type claims this only of neighbors, since its claims are tested whenever it's loaded.
pub proof fn Pattern.is_in_order(self) {
  claim every j in 0..@volumes.size {
    every i in 0..j {
      @volumes[i].number < @volumes[j].number and @volumes[i].last < @volumes[j].first
    }
  }
}

pub spec fn Pattern.numbered(self, number: Int) -> Volume? {
  @volumes.first_where(volume => volume.number == number)
}

pub spec fn Pattern.containing(self, issue: Int) -> Volume? {
  @volumes.first_where(volume => volume.first <= issue <= volume.last)
}

// Whether each volume up to the one that has this issue is in the other pattern too.
pub spec fn Pattern.is_kept_through(self, other: Pattern, issue: Int) -> Bool {
  every volume in @volumes {
    if volume.first <= issue { other.volumes.has(volume) }
  }
}

pub proof fn Pattern.finds(self, volume: Volume) {
  require @volumes.has(volume)

  claim @numbered(volume.number) == volume
  claim every issue in volume.first..=volume.last { @containing(issue) == volume }

  @is_in_order()
}

// Patterns that agree through an issue put each issue up to it in the same volume.
pub proof fn Pattern.same_volumes_through(self, other: Pattern, last: Int) {
  require @is_kept_through(other, last), other.is_kept_through(self, last)

  claim every issue in 0..=last { other.containing(issue) == @containing(issue) }

  prove every issue in 0..=last { other.containing(issue) == @containing(issue) } by {
    if @containing(issue) is some(volume) { other.finds(volume) }
  }
}

pub fn Pattern.issue_count(self) -> Size {
  if @volumes.last() is some(volume) { Int(volume.last) + 1 } else { 0 }
}

pub fn Pattern.volume(self, number: Int) -> Volume? {
  claim result == @numbered(number)

  proof @is_in_order()
  volume = try @volumes.get(@volumes.partition_point(volume => volume.number < number))
  if volume.number == number { volume } else { none }
}

pub fn Pattern.volume_of(self, issue: Issue) -> Volume {
  require issue < @issue_count()

  claim @containing(issue) == result

  proof @is_in_order()
  @volumes[@volumes.partition_point(volume => volume.last < issue)]
}

// Returns the volumes from the one that has the issue `first` to the one that has `last`.
pub fn Pattern.volumes_between(self, first: Issue, last: Issue) -> [Volume] {
  require first <= last

  claim every volume in result {
    @volumes.has(volume) and volume.last >= first and volume.first <= last
  }

  claim every volume in @volumes {
    if volume.last >= first and volume.first <= last { result.has(volume) }
  }

  proof @is_in_order()
  start = @volumes.partition_point(volume => volume.last < first)
  @volumes[start..@volumes.partition_point(volume => volume.first <= last)]
}

// Returns whether every issue up to this one means the same in both patterns.
pub fn Pattern.agrees_through(self, other: Pattern, issue: Issue) -> Bool {
  claim if result {
    @is_kept_through(other, issue) and other.is_kept_through(self, issue)
  }

  @volumes_between(0, issue) == other.volumes_between(0, issue)
}

// Returns whether this has the earlier pattern's volumes, and any others come after them.
pub fn Pattern.extends(self, earlier: Pattern) -> Bool {
  @volumes.first_items(earlier.volumes.size) == earlier.volumes
}

// Returns a name such as "v3:7".
pub fn Pattern.label(self, issue: Issue) -> Text {
  volume = @volume_of(issue)
  "v{volume.number}:{volume.number_of(issue)}"
}

// ## As text

pub fn Pattern.read(text: Str) -> Pattern {
  var pattern = Pattern { volumes: [] }
  for place, entry in text.split(',').list() {
    era = read_era(entry) else fail Refusal(:syntax, "entry {place + 1} should be like v1-10x4")
    for number in era.first_volume..=era.last_volume { pattern.add_volume(number, era.issues) }
  }

  pattern
}

fn Pattern.add_volume(edit self, number: u16, issues: u16) {
  if @volumes.last() is some(previous) and number <= previous.number {
    fail Refusal(:syntax, "v{number} is out of order")
  }

  last = @issue_count() + issues - 1
  if last >= max_issues {
    fail Refusal(:limit, "a journal has at most {max_issues} issues")
  }

  @volumes.push(Volume { number, first: Issue(@issue_count()), last: Issue(last) })
}

// Volumes in a row that each have the same number of issues.
data Era { first_volume: u16, last_volume: u16, issues: u16 }

fn read_era(text: Str) -> Era? {
  (volumes, issues) = (try text.strip_prefix("v")).cut('x')
  (first, last) = volumes.cut('-')
  era = Era {
    first_volume: try read_number(first, max_volume_number),
    last_volume: try read_number(last else first, max_volume_number),
    issues: try read_number(try issues, max_issues_per_volume),
  }

  if era.first_volume <= era.last_volume { era } else { none }
}

fn read_number(text: Str, highest: u16) -> u16? {
  number = try text.parse_digits(10)
  if 1 <= number <= highest { u16(number) } else { none }
}

// Returns the shortest text that reads as this pattern.
pub fn Pattern.write(self) -> Text {
  var eras = List<Era>()
  for volume in @volumes {
    issues = u16(volume.size())
    if edit eras.last() is some(era)
        and era.issues == issues
        and era.last_volume + 1 == volume.number {
      era.last_volume = volume.number
    } else {
      eras.push(Era { first_volume: volume.number, last_volume: volume.number, issues })
    }
  }

  eras.map(era => era.write()).join(",")
}

fn Era.write(self) -> Text {
  if @first_volume == @last_volume { return "v{@first_volume}x{@issues}" }
  "v{@first_volume}-{@last_volume}x{@issues}"
}
