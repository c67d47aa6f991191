Plan for 2027-04-20

Transfers
  None

Returns to Acme: 50.00 of the 370.00 allowed, after 290.00 earlier
  Branch  Part        Return by   Packs  Units   Cost   Fee  Credit
  Leeds   brake-disc  2027-09-01      1      2  50.00  7.50   42.50

  Branch  Earned  Earlier   Used
  Hull    100.00     0.00   0.00
  Leeds   190.00   150.00  50.00
  York     80.00   140.00   0.00

Credits
  Branch   Cost   Fee  Credit
  Hull     0.00  0.00    0.00
  Leeds   50.00  7.50   42.50
  York     0.00  0.00    0.00
