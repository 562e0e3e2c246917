LEADING DIGITS (1)

posting.txt:16  POSTING: MOVE IN-AMOUNT TO OUT-AMOUNT
  Loses 2 leading digits of S9(11)V99 COMP-3, because OUT-AMOUNT is S9(9).
    intake.txt:9    INTAKE: SOURCE AMOUNT                  S9(11)V99 COMP-3 in AMOUNT, bytes 1-7 of PAYMENT
    intake.txt:12   INTAKE: WRITE PAYMENT TO PAYMENTS      S9(11)V99 COMP-3 in bytes 1-7 of PAYMENTS
    posting.txt:13  POSTING: READ PAYMENTS INTO IN-REC     S9(11)V99 COMP-3 in IN-AMOUNT, bytes 1-7 of IN-REC
    posting.txt:16  POSTING: MOVE IN-AMOUNT TO OUT-AMOUNT  <- lost here

DECIMAL PLACES (1)

posting.txt:16  POSTING: MOVE IN-AMOUNT TO OUT-AMOUNT
  Loses 2 decimal places of S9(11)V99 COMP-3, because OUT-AMOUNT is S9(9).
    intake.txt:9    INTAKE: SOURCE AMOUNT                  S9(11)V99 COMP-3 in AMOUNT, bytes 1-7 of PAYMENT
    intake.txt:12   INTAKE: WRITE PAYMENT TO PAYMENTS      S9(11)V99 COMP-3 in bytes 1-7 of PAYMENTS
    posting.txt:13  POSTING: READ PAYMENTS INTO IN-REC     S9(11)V99 COMP-3 in IN-AMOUNT, bytes 1-7 of IN-REC
    posting.txt:16  POSTING: MOVE IN-AMOUNT TO OUT-AMOUNT  <- lost here

TRAILING DIGITS (1)

posting.txt:15  POSTING: MOVE IN-REF TO OUT-REF
  Loses 2 trailing digits of 9(12), because IN-REF is 9(10), at bytes 14-23.
    intake.txt:11   INTAKE: SOURCE REF                  9(12) in REF, bytes 14-25 of PAYMENT
    intake.txt:12   INTAKE: WRITE PAYMENT TO PAYMENTS   9(12) in bytes 14-25 of PAYMENTS
    posting.txt:13  POSTING: READ PAYMENTS INTO IN-REC  9(12) in bytes 14-25 of IN-REC
    posting.txt:15  POSTING: MOVE IN-REF TO OUT-REF     <- lost here

3 losses found.
