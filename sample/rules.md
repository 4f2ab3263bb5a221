# Sample League tiebreak rules

## Rules

1. Most wins.
2. Most wins in games between the tied teams.
3. Best division record, if they are all in the same division.
4. Most points.
5. When a team drops out, start over.
6. The top 4 teams make the playoffs.
7. Division winners take the top seeds.
8. The highest seed plays the lowest.
