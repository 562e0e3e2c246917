* POSTING was told about the wider amount, but not the wider reference.
PROGRAM POSTING
01 IN-REC.
   05 IN-AMOUNT  PIC S9(11)V99 COMP-3.
   05 IN-BRANCH  PIC 9(6).
   05 IN-REF     PIC 9(10).
   05 FILLER     PIC X(7).
01 OUT-REC.
   05 OUT-BRANCH PIC 9(4).
   05 OUT-REF    PIC 9(12).
   05 OUT-AMOUNT PIC S9(9).

READ PAYMENTS INTO IN-REC
MOVE IN-BRANCH TO OUT-BRANCH
MOVE IN-REF TO OUT-REF
MOVE IN-AMOUNT TO OUT-AMOUNT
