// When the search's shortcuts are worth their cost. None of this affects which loops are found.

pub data Tuning {
  // About how many steps of a walk a survey costs for each contract. Surveying no more often than
  // this keeps surveys from taking most of the time.
  survey_cost: Int = 16,
  // About how many entries of a history can be read in the time that forks take to note a change,
  // and to review a loop.
  change_cost: Int = 32,
  review_cost: Int = 512,
  quiet_turns_before_forks: Int = 8,
  most_to_hide: Size = 64,  // With more children than this, a fork keeps its exits.
}
