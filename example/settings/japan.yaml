include: common.yaml
currency: JPY
exchange_rate: 151.20
minimum_charge: 50
