// The hours in a listing. A bare hour may start a range, as in 6:30 - 8 p.m., but a figure that has
// a label is no hour, as in Jan. 8 - 7 p.m.
part of ranges

const months =
  word_set("january february march april may june july august september october november december")

// Whether a bare hour and the time that starts at `time` are a range, as in 6:30 - 8 p.m.
fn Finder.are_hours(self, roles: [Role], hour: Int, time: Int, is_tight: Bool) -> Bool {
  @is_bare_hour(roles, hour)
    and @terms.end_of(:time, time) is some(last)
    and not @has_third_before_hour(roles, hour, is_tight)
    and not @has_third_after_time(last, is_tight)
}

fn Finder.is_bare_hour(self, roles: [Role], at: Int) -> Bool {
  is_hour(@story.at(at)) and stands_apart(@story, roles, at) and not @is_labeled(roles, at)
}

// For a spaced single hyphen, as in Jan. 8 - 7 p.m. or Jan. 8 - 7-9 p.m.
pub fn Finder.parts_label_from_time(self, roles: [Role], at: Int) -> Bool {
  (figure, next) = (@story.previous(at), @story.next(at))
  @story.at(figure).kind is :number
    and (@terms.end_of(:time, next) is not none or @starts_hours(next))
    and @is_labeled(roles, figure)
}

// Whether `hour` starts a range that ends in a time, whatever comes before it.
fn Finder.starts_hours(self, hour: Int) -> Bool {
  at = @story.next(hour)
  if not is_hour(@story.at(hour)) or @story.starts_line(at) { return false }

  last = @terms.end_of(:time, @story.next(at)) else return false

  // These are ranges by the rules for figures, even if another time is linked to them.
  mark = @story.at(at)
  if mark.spells("–") or figures.are_joined(@story, hour + 1) { return true }
  if mark.kind is :hyphens and joins_like_figures(@story, at) { return true }

  mark.spells("-")
    and @is_spaced_as_range(at)
    and not @has_third_after_time(last, is_pair_tight: at == hour + 1)
}

// As in No. 4 or January 8, or the year of Jan. 8, 2027.
fn Finder.is_labeled(self, roles: [Role], figure: Int) -> Bool {
  if @terms.start_of(:full_date, figure) is not none { return true }

  last = @story.beside(figure, :before)
  if last == figure - 1 { return false }
  if @story.at(last).is_capitalized() and @story.at(last).is_in(months) { return true }

  // Respacing a dash could make or break a label that has one, and change a second pass.
  first = @labels.far_end(@story, last, :before) else return false
  for at in first..=last {
    if @story.at(at).is_one_of("–—") or roles[at] is :en_dash | :em_dash { return false }
  }

  true
}
