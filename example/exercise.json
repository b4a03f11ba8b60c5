{
  "messages": [
    "Tanker 2, this is Firecom. Proceed to Bell Road, grid 123 456, and report on arrival.",
    "Tanker 1 2 crew need relief at 14:30. Bring 4,000 litres to Currawong Avenue.",
    "Pumper 5, about fifteen sheep are loose near Mill Lane, Melway 45 K12. Ask for Jo O'Brien."
  ],
  "accepted": [
    "bell road"
  ]
}
