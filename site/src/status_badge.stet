import ../../share/outcome { Status }

pub view StatusBadge(status: Status) { <span class="badge {tone(status)}">{status.label}</span> }

table tone(status: Status) -> Literal {
  :waiting                     => "warning"
  :checking                    => "hue-1"
  :refunded                    => "success"
  :declined or :not_in_records => "danger"
  else                         => ""
}
