* INTAKE has been widened. Its filler shrank, so its record is as long as before.
PROGRAM INTAKE
01 PAYMENT.
   05 AMOUNT     PIC S9(11)V99 COMP-3.
   05 BRANCH     PIC 9(6).
   05 REF        PIC 9(12).
   05 FILLER     PIC X(5).

SOURCE AMOUNT
SOURCE BRANCH PIC 9(4)
SOURCE REF
WRITE PAYMENT TO PAYMENTS
