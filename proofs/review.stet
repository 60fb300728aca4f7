// Says what an answer has to be like to be true of a roster.

part of review

spec fn is_held(roster: Roster, category: CategoryId, item: ItemId) -> Bool {
  any other: CategoryId {
    roster.has(other, item) and roster.plan.opposes(category, other)
  }
}

pub spec fn is_verdict_of(
  roster: Roster,
  category: CategoryId,
  item: ItemId,
  support: Int,
  verdict: Verdict,
) -> Bool {
  is_left = not roster.has(category, item) and not roster.plan.bars(category, item)
  is_supported = roster.is_free(category, item) and support >= roster.plan.options.min_support
  is_finished = roster.plan.finished.has(category)
  match verdict {
    :unknown => false
    :member => roster.has(category, item)
    :banned => roster.plan.bars(category, item)
    :held(names) => is_left and not names.is_empty() and every name: Text {
      names.has(name) == any other: CategoryId {
        roster.has(other, item)
          and roster.plan.opposes(category, other)
          and roster.plan.categories[other].name == name
      }
    }
    :set_aside => is_left and not is_held(roster, category, item) and any side: Contestant {
      roster.has_side(item, side) and roster.plan.excludes(category, side.category)
    }
    :too_little_support => roster.is_free(category, item) and not is_supported
    :poor_fit => is_supported
    :outvoted(names) => is_supported and not names.is_empty() and every name in names {
      any other: CategoryId {
        roster.plan.opposes(category, other) and roster.plan.categories[other].name == name
      }
    }
    :finished => is_supported and is_finished
    :full => is_supported and not is_finished and growth.is_full(roster, category)
    :out_of_rounds => is_supported
      and not is_finished
      and not growth.is_full(roster, category)
      and roster.plan.options.max_rounds is not none
  }
}

pub spec fn is_answer_of(
  roster: Roster,
  category: CategoryId,
  item: ItemId,
  answer: Answer,
) -> Bool {
  report.is_name_of(roster, item, answer.item)
    and is_verdict_of(roster, category, item, answer.support().size, answer.verdict)
    and (answer.evidence is none) == (answer.verdict is :member | :banned)
    and answer.support().all_distinct(each => each.context)
    and every each in answer.support() {
      roster.incidence.has_appearance(answer.item, each.context)
        and roster.incidence.has_appearance(each.via, each.context)
        and any via: ItemId {
          roster.has(category, via) and report.is_name_of(roster, via, each.via)
        }
    }
}

pub spec fn Answer.support(self) -> [Support] {
  if @evidence is some(evidence) { evidence.support } else { [] }
}
