# Notes

## Open questions
- **Does "one recording sheet at a time" lock out other excavators?** Here it doesn't. Each connection fills in one sheet at a time, and sheets are accepted whole, one after another. Resolution mode holds up only the connection that met the contradiction.
- **Does a deposit have one age?** Here it does, and a laboratory range is a firm limit on it. So two samples of one deposit whose ranges don't overlap are a contradiction. A deposit that built up slowly has to be recorded as several, and a sample that may be older or younger than its deposit has to be left out.
- **May two layers have the same age in years?** Here they may, so ranges that only touch don't conflict.
- **Who may withdraw an observation?** The spec has no sign-in, so anyone who can connect may. A withdrawn record stays on file.

## Rules that must always hold
1. The accepted sequence never makes a deposit older than itself, by its relationships or by its dates.
2. A sheet is turned back only for a real contradiction, and I'm shown the shortest loop of observations that makes it.
3. Every age limit names the sample and the relationships behind it, and never rules out an age that the records allow.
4. Separating two deposits gives each its own observations back, and leaves no conclusion that depended on the match.
5. A sheet is accepted whole or not at all. Once I'm told that it's accepted, it survives a crash.
6. Nothing that I recorded is ever altered or erased, and it stops counting only when someone withdraws it.
