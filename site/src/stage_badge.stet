import ../../share/proposal { Stage }

table tone(stage: Stage) -> Literal {
  :open                   => "primary"
  :approved or :part_paid => "warning"
  :paid or :granted       => "success"
  :declined or :withdrawn => ""
}

pub view StageBadge(stage: Stage) { <span class="badge {tone(stage)}">{stage.label}</span> }
