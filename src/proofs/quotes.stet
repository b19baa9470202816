// What the tracker keeps true as it goes through a story.
part of quotes

// The quote marks before `at` have a role, and no other token has.
spec fn is_read_to(story: [Token], roles: [Role], at: Int) -> Bool {
  roles.size == story.size and every i in 0..story.size {
    (roles[i] is not :as_typed) == (i < at and is_mark(story[i]))
  }
}

// The same tokens have a role.
spec fn reads_nothing(before: [Role], after: [Role]) -> Bool {
  after.size == before.size
    and every i in 0..after.size { (after[i] is :as_typed) == (before[i] is :as_typed) }
}

// The same tokens have a role, but for the one at `at`, which has one now.
spec fn only_reads(before: [Role], after: [Role], at: Int) -> Bool {
  after.size == before.size and every i in 0..after.size {
    (after[i] is :as_typed) == (before[i] is :as_typed and i != at)
  }
}

// A mark that isn't a quotation mark so far, but may yet become one.
spec fn is_spare(story: [Token], roles: [Role], at: Int, weight: Weight) -> Bool {
  0 <= at < story.size
    and roles.size == story.size
    and roles[at] is :apostrophe | :prime
    and is_mark_of(story[at], weight)
}

spec fn is_open(story: [Token], roles: [Role], quotation: Quotation) -> Bool {
  start = quotation.start
  0 <= start < story.size
    and roles.size == story.size
    and roles[start] is :opening
    and is_mark_of(story[start], quotation.weight)
    and if quotation.spare_closing is some(spare) {
      is_spare(story, roles, spare.at, quotation.weight)
        and start < spare.at
        and paragraph_end(story, start) == paragraph_end(story, spare.at)
    }
}

spec fn has_spare_at(quotation: Quotation, at: Int) -> Bool {
  quotation.spare_closing is some(spare) and spare.at == at
}

// No mark is kept in reserve for two quotations.
spec fn are_open(story: [Token], roles: [Role], open: [Quotation]) -> Bool {
  (every quotation in open { is_open(story, roles, quotation) }) and every one in 0..open.size {
    every other in 0..open.size {
      if one != other and open[one].spare_closing is some(spare) {
        not has_spare_at(open[other], spare.at)
      }
    }
  }
}

spec fn Tracker.has_valid_record(self, roles: [Role]) -> Bool {
  story = @story.tokens
  roles.size == story.size
    and is_pairing(story, roles, @ends)
    and point_at_marks(@faults, story)
    and every i in 0..story.size { roles[i] is :as_typed or may_have_role(story[i], roles[i]) }
}

spec fn Tracker.is_settled(self, start: Int) -> Bool {
  (@ends.get(start) is some(end) and end is not none)
    or (@story.tokens.get(start) is some(mark) and is_reported(mark, @faults))
}

// Every opening mark so far is answered, reported or still open.
spec fn Tracker.is_sound(self, roles: [Role]) -> Bool {
  @has_valid_record(roles)
    and are_open(@story.tokens, roles, @open)
    and (every i in 0..roles.size {
      if roles[i] is :opening {
        @is_settled(i) or any quotation in @open { quotation.start == i }
      }
    })
    and if @spare_opening is some(spare) {
      is_spare(@story.tokens, roles, spare.at, :single)
        and may_have_role(@story.tokens[spare.at], :opening)
        and every quotation in @open { not has_spare_at(quotation, spare.at) }
    }
}

// All that's pending began before `at`, in its paragraph.
spec fn Tracker.is_pending_at(self, at: Int) -> Bool {
  end = paragraph_end(@story.tokens, at)
  (every quotation in @open {
    quotation.start < at and paragraph_end(@story.tokens, quotation.start) == end
  })
    and if @spare_opening is some(spare) {
      spare.at < at and paragraph_end(@story.tokens, spare.at) == end
    }
}

spec fn Tracker.is_ready_for(self, roles: [Role], at: Int, weight: Weight) -> Bool {
  @is_sound(roles)
    and @is_pending_at(at)
    and 0 <= at < roles.size
    and is_mark_of(@story.tokens[at], weight)
}
