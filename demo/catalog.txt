shop
  about
    title: Our story
  section name=tools
    item sku=t1
      title: Hammer
      price currency=USD: 14.00
      price currency=EUR: 12.50
      reviews
        review stars=5
          title: Hits the nail
        review stars=1
          title: Hit my thumb
    item sku=t2 draft=yes
      title: Saw
    section name=brushes
      item sku=b1
        title: Flat brush
        price currency=EUR: 3.20
