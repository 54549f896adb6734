include: common.yaml
currency: USD
fees:
  card:
    percent: 2.9
    fixed: 0.30  # per payment
