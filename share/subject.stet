// What a question can be about. A case's name is part of saved keys, so it mustn't be changed.
pub table Subject | label: Str | examples: Str {
  spending        | "Spending" | "Purchases, treats and services"
  outings         | "Outings"  | "Trips and time away from the home"
  visitors        | "Visitors" | "Who may come, and when"
}
