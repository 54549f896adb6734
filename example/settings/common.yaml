refund_fee: 1.00
