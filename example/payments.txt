PROGRAM INTAKE
01 PAYMENT.
   05 REF     PIC 9(12).
   05 FILLER  PIC X(8).
SOURCE REF
WRITE PAYMENT TO PAYMENTS

PROGRAM POSTING
01 IN-REC.
   05 IN-REF  PIC 9(10).
   05 FILLER  PIC X(10).
01 OUT-REF    PIC 9(12).
READ PAYMENTS INTO IN-REC
MOVE IN-REF TO OUT-REF
