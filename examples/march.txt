Plan for 2027-03-20

Transfers
  From   To    Part        Units
  Leeds  Hull  brake-disc      3

Returns to Acme: 290.00 of the 330.00 allowed
  Branch  Part        Return by   Packs  Units    Cost    Fee  Credit
  Leeds   brake-disc  2027-09-01      3      6  150.00  22.50  127.50
  York    alternator  2027-03-25      1      1  120.00  18.00  102.00
  York    spark-plug  2027-12-01      2      8   20.00   0.00   20.00

  Branch  Earned    Used
  Hull    100.00    0.00
  Leeds   150.00  150.00
  York     80.00  140.00

Credits
  Branch    Cost    Fee  Credit
  Hull      0.00   0.00    0.00
  Leeds   150.00  22.50  127.50
  York    140.00  18.00  122.00
