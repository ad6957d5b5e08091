# How many arguments each function takes. The counts are Excel's.
#   NOT 1            exactly one
#   IF 2-3           two or three
#   SUM 1+           one or more
#   SUMIFS 3+ pairs  three, five, seven and so on
#
# A colon and the arguments' names may follow.
#   IF 2-3: condition? then else             as many names as the greatest count
#   SUM 1+: (number!)                        with +, one bracketed run, which repeats
#   SWITCH 3+: value (match result) default  then one for a last argument that would begin a round
#
# An argument marked ? gets a hint if it's just a text or a number, and one marked ! if it holds a
# comparison.

# Logic
AND 1+: (condition?)
FALSE 0
IF 2-3: condition? then else
IFERROR 2: value if_error
IFNA 2: value if_na
IFS 2+ pairs: (condition? then)
ISBLANK 1: value
ISERR 1: value
ISERROR 1: value
ISEVEN 1: number
ISLOGICAL 1: value
ISNA 1: value
ISNUMBER 1: value
ISODD 1: number
ISTEXT 1: value
LAMBDA 1+: (parameter) result
LET 3+ pairs: (name value) result
N 1: value
NA 0
NOT 1: condition?
OR 1+: (condition?)
SWITCH 3+: value (match result) default
TRUE 0
XOR 1+: (condition?)

# Lookups and arrays
CHOOSE 2+: index (choice)
COLUMN 0-1: reference
COLUMNS 1: array
FILTER 2-3: array include if_empty
GETPIVOTDATA 2+ pairs: data_field pivot_table (field item)
HLOOKUP 3-4: value table row approximate
HSTACK 1+: (array)
INDEX 2-4: array row column area
INDIRECT 1-2: address a1_style
LOOKUP 2-3: value lookup_range result_range
MATCH 2-3: value range match_type
OFFSET 3-5: reference rows columns height width
ROW 0-1: reference
ROWS 1: array
SEQUENCE 1-4: rows columns start step
SORT 1-4: array index order by_column
SORTBY 2+: array (by_array order)
TRANSPOSE 1: array
UNIQUE 1-3: array by_column exactly_once
VLOOKUP 3-4: value! table! column! approximate!
VSTACK 1+: (array)
XLOOKUP 3-6: value lookup_range result_range if_not_found match_mode search_mode
XMATCH 2-4: value range match_mode search_mode

# Totals
AGGREGATE 3+: function options range (range_or_k)
AVERAGE 1+: (number)
AVERAGEIF 2-3: range criterion average_range
AVERAGEIFS 3+ pairs: average_range (range criterion)
COUNT 1+: (value!)
COUNTA 1+: (value!)
COUNTBLANK 1: range
COUNTIF 2: range! criterion!
COUNTIFS 2+ pairs: (range! criterion!)
LARGE 2: array rank
MAX 1+: (number!)
MAXIFS 3+ pairs: max_range (range criterion)
MEDIAN 1+: (number)
MIN 1+: (number!)
MINIFS 3+ pairs: min_range (range criterion)
PERCENTILE 2: array fraction
PRODUCT 1+: (number)
RANK 2-3: number range order
RANK.EQ 2-3: number range order
SMALL 2: array rank
STDEV 1+: (number)
STDEV.P 1+: (number)
STDEV.S 1+: (number)
SUBTOTAL 2+: function (range)
SUM 1+: (number!)
SUMIF 2-3: range! criterion! sum_range!
SUMIFS 3+ pairs: sum_range! (range! criterion!)
SUMPRODUCT 1+: (array)

# Numbers
ABS 1: number!
CEILING 2: number multiple
EXP 1: number
FLOOR 2: number multiple
INT 1: number
LN 1: number
LOG 1-2: number base
MOD 2: number! divisor!
MROUND 2: number multiple
POWER 2: number power
QUOTIENT 2: number divisor
RAND 0
RANDBETWEEN 2: lowest highest
ROUND 2: number! digits!
ROUNDDOWN 2: number digits
ROUNDUP 2: number digits
SIGN 1: number
SQRT 1: number
TRUNC 1-2: number digits

# Text
CHAR 1: code
CLEAN 1: text
CONCAT 1+: (text)
CONCATENATE 1+: (text)
EXACT 2: text other_text
FIND 2-3: sought text start
LEFT 1-2: text! length!
LEN 1: text!
LOWER 1: text
MID 3: text start length
PROPER 1: text
REPLACE 4: text start length new_text
REPT 2: text times
RIGHT 1-2: text! length!
SEARCH 2-3: sought text start
SUBSTITUTE 3-4: text old_text new_text instance
TEXT 2: value format
TEXTAFTER 2-6: text delimiter instance match_mode match_end if_not_found
TEXTBEFORE 2-6: text delimiter instance match_mode match_end if_not_found
TEXTJOIN 3+: delimiter ignore_empty (text)
TEXTSPLIT 2-6: text column_delimiter row_delimiter ignore_empty match_mode pad_with
TRIM 1: text!
UPPER 1: text
VALUE 1: text

# Dates
DATE 3: year month day
DATEDIF 3: start_date end_date unit
DATEVALUE 1: text
DAY 1: date
DAYS 2: end_date start_date
EDATE 2: start_date months
EOMONTH 2: start_date months
HOUR 1: time
ISOWEEKNUM 1: date
MINUTE 1: time
MONTH 1: date!
NETWORKDAYS 2-3: start_date end_date holidays
NOW 0
TIME 3: hour minute second
TODAY 0
WEEKDAY 1-2: date! numbering!
WEEKNUM 1-2: date numbering
WORKDAY 2-3: start_date days holidays
YEAR 1: date!
YEARFRAC 2-3: start_date end_date basis
