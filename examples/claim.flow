# A motor claim. The top level is a sequence.
step open_claim undo close_claim
parallel {
  step book_assessor undo cancel_assessor
  alternatives {
    step reserve_car undo release_car
    step issue_voucher undo void_voucher
  }
  step order_parts undo return_parts
}
step pay_garage irreversible
step send_letter irreversible retry
