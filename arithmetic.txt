# Forty skills of primary arithmetic. After a colon come the skills that one builds on.

Count to 10
Count to 100: Count to 10
Read and write numerals: Count to 10
Compare numbers: Read and write numerals
Count by 2s and 5s: Count to 100
Tens and ones: Count to 100, Read and write numerals
Hundreds and thousands: Tens and ones
Round numbers: Hundreds and thousands, Compare numbers

Add within 10: Count to 10
Subtract within 10: Add within 10
Add within 20: Add within 10, Count to 100
Subtract within 20: Subtract within 10, Add within 20
Add two-digit numbers: Add within 20, Tens and ones
Subtract two-digit numbers: Subtract within 20, Tens and ones
Add with carrying: Add two-digit numbers
Subtract with borrowing: Subtract two-digit numbers, Compare numbers
Add and subtract thousands: Add with carrying, Subtract with borrowing, Hundreds and thousands

Equal groups: Add within 20
Times 2 and 5: Equal groups, Count by 2s and 5s
Times tables to 10: Times 2 and 5
Multiply by 10 and 100: Times 2 and 5, Hundreds and thousands
Multiply by one digit: Times tables to 10, Add with carrying
Long multiplication: Multiply by one digit, Multiply by 10 and 100

Share equally: Count to 10
Division facts: Share equally, Times tables to 10
Remainders: Division facts, Subtract within 20
Long division: Remainders, Multiply by one digit, Subtract with borrowing
Factors and multiples: Division facts

Halves and quarters: Share equally
Name fractions: Halves and quarters, Read and write numerals
Add like fractions: Name fractions, Add within 20
Equivalent fractions: Name fractions, Division facts
Add unlike fractions: Add like fractions, Equivalent fractions, Factors and multiples
Tenths and hundredths: Name fractions, Hundreds and thousands
Add decimals: Tenths and hundredths, Add with carrying
Percentages: Tenths and hundredths, Equivalent fractions

Count soles and céntimos: Count by 2s and 5s, Add two-digit numbers
Give change: Count soles and céntimos, Subtract with borrowing
Weigh in kilos and grams: Hundreds and thousands, Compare numbers
Price a harvest by weight: Weigh in kilos and grams, Count soles and céntimos, Multiply by one digit
