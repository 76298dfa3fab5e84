// The colored labels for a return's stage and an item's condition.
import ../../share/grading { Condition }
import ../../share/returning { Stage }

table stage_tone(stage: Stage) -> Literal {
  :to_inspect => "primary"
  :appealed   => "danger"
  :to_pay     => "warning"
  :settled    => "success"
  :canceled   => "muted"
}

pub view StageBadge(stage: Stage) {
  <span class="badge {stage_tone(stage)}">{stage.label}</span>
}

pub view ConditionBadge(condition: Condition) {
  <span class="badge" class.warning={condition.allows_deduction}>{condition.label}</span>
}
