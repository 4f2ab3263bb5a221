# Sample League tiebreak rules

## Rules

1. Most wins.
2. Most wins in games between the tied teams.
3. Most points.
4. When a team drops out, start over.
