# Notes

## Open questions
None yet.

## Rules that must always hold
1. Nothing that I wrote inside a string shows in the fingerprint, even if the log cut the statement off.
2. Statements that differ only in their values, spacing, comments or keyword case land in one group.
3. A subtraction is never mistaken for a negative number.
4. The length of a list, the number of rows and the names of my aliases don't split a group.
5. Statements that read different tables or columns don't land in one group.
6. Every value that was taken out comes back to me, in order.
7. Any text at all gives one line, so a bad entry never stops my job or breaks my report.
