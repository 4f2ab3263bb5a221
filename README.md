# League Tiebreak Writer

A full-screen editor for a fantasy league's tiebreak rules.

    stet build
    tmp/main sample/results.csv sample/rules.md
