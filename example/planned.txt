FILE PAYMENTS LENGTH 80
PROGRAM INTAKE
01 PAYMENT.
   05 REF     PIC 9(10).
   05 FILLER  PIC X(70).
SOURCE REF PIC 9(12)
WRITE PAYMENT TO PAYMENTS
