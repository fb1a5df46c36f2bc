// These are the precedences of a radiogram. A higher rank is more urgent.
pub table Urgency | rank: Int | label: Str  | meaning: Str {
  emergency       | 3         | "Emergency" | "Life or death"
  priority        | 2         | "Priority"  | "Has a time limit"
  welfare         | 1         | "Welfare"   | "How someone is doing"
  routine         | 0         | "Routine"   | "Everything else"
}

claim Urgency.emergency.rank > Urgency.priority.rank > Urgency.welfare.rank > Urgency.routine.rank
