# How many arguments each function takes. The counts are Excel's.
#   NOT 1            exactly one
#   IF 2-3           two or three
#   SUM 1+           one or more
#   SUMIFS 3+ pairs  three, five, seven and so on

# Logic
AND 1+
FALSE 0
IF 2-3
IFERROR 2
IFNA 2
IFS 2+ pairs
ISBLANK 1
ISERR 1
ISERROR 1
ISEVEN 1
ISLOGICAL 1
ISNA 1
ISNUMBER 1
ISODD 1
ISTEXT 1
LAMBDA 1+
LET 3+ pairs
N 1
NA 0
NOT 1
OR 1+
SWITCH 3+
TRUE 0
XOR 1+

# Lookups and arrays
CHOOSE 2+
COLUMN 0-1
COLUMNS 1
FILTER 2-3
GETPIVOTDATA 2+ pairs
HLOOKUP 3-4
HSTACK 1+
INDEX 2-4
INDIRECT 1-2
LOOKUP 2-3
MATCH 2-3
OFFSET 3-5
ROW 0-1
ROWS 1
SEQUENCE 1-4
SORT 1-4
SORTBY 2+
TRANSPOSE 1
UNIQUE 1-3
VLOOKUP 3-4
VSTACK 1+
XLOOKUP 3-6
XMATCH 2-4

# Totals
AGGREGATE 3+
AVERAGE 1+
AVERAGEIF 2-3
AVERAGEIFS 3+ pairs
COUNT 1+
COUNTA 1+
COUNTBLANK 1
COUNTIF 2
COUNTIFS 2+ pairs
LARGE 2
MAX 1+
MAXIFS 3+ pairs
MEDIAN 1+
MIN 1+
MINIFS 3+ pairs
PERCENTILE 2
PRODUCT 1+
RANK 2-3
RANK.EQ 2-3
SMALL 2
STDEV 1+
STDEV.P 1+
STDEV.S 1+
SUBTOTAL 2+
SUM 1+
SUMIF 2-3
SUMIFS 3+ pairs
SUMPRODUCT 1+

# Numbers
ABS 1
CEILING 2
EXP 1
FLOOR 2
INT 1
LN 1
LOG 1-2
MOD 2
MROUND 2
POWER 2
QUOTIENT 2
RAND 0
RANDBETWEEN 2
ROUND 2
ROUNDDOWN 2
ROUNDUP 2
SIGN 1
SQRT 1
TRUNC 1-2

# Text
CHAR 1
CLEAN 1
CONCAT 1+
CONCATENATE 1+
EXACT 2
FIND 2-3
LEFT 1-2
LEN 1
LOWER 1
MID 3
PROPER 1
REPLACE 4
REPT 2
RIGHT 1-2
SEARCH 2-3
SUBSTITUTE 3-4
TEXT 2
TEXTAFTER 2-6
TEXTBEFORE 2-6
TEXTJOIN 3+
TEXTSPLIT 2-6
TRIM 1
UPPER 1
VALUE 1

# Dates
DATE 3
DATEDIF 3
DATEVALUE 1
DAY 1
DAYS 2
EDATE 2
EOMONTH 2
HOUR 1
ISOWEEKNUM 1
MINUTE 1
MONTH 1
NETWORKDAYS 2-3
NOW 0
TIME 3
TODAY 0
WEEKDAY 1-2
WEEKNUM 1-2
WORKDAY 2-3
YEAR 1
YEARFRAC 2-3
