# Brackets Follow Indentation

A terminal editor for deeply nested spreadsheet formulas.

    stet build
    tmp/main formula.txt
