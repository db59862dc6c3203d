Prices from price_cents, for orders within these ranges:
  tier        retail, trade, pro
  group       lumber, drywall, paint, tools
  quantity    1 to 500
  list_cents  1 to 100000

Row  tier    group            quantity   Price in cents                            Example order                    Costs
---  ------  ---------------  ---------  ----------------------------------------  -----------------------------  -------
1    retail  lumber, drywall  1 to 49    quantity × list_cents                     retail, lumber, quantity 3,      $9.00
                                                                                   list_cents 300
2    retail  lumber, drywall  50 to 500  quantity × list_cents, less 5%, rounded   retail, lumber, quantity 100,  $285.00
                                                                                   list_cents 300
3    retail  paint, tools     any        quantity × list_cents                     retail, paint, quantity 3,       $9.00
                                                                                   list_cents 300
4    trade   lumber, drywall  1 to 49    quantity × list_cents, less 5%, rounded   trade, lumber, quantity 3,       $8.55
                                                                                   list_cents 300
5    trade   lumber, drywall  50 to 500  quantity × list_cents, less 13%, rounded  trade, lumber, quantity 100,   $261.00
                                                                                   list_cents 300
6    trade   paint, tools     any        quantity × list_cents, less 5%, rounded   trade, paint, quantity 3,        $8.55
                                                                                   list_cents 300
7    pro     lumber, drywall  1 to 9     quantity × list_cents, less 10%, rounded  pro, lumber, quantity 3,         $8.10
                                                                                   list_cents 300
8    pro     lumber, drywall  10 to 49   quantity × list_cents, less 13%, rounded  pro, lumber, quantity 20,       $52.20
                                                                                   list_cents 300
9    pro     lumber, drywall  50 to 500  quantity × list_cents, less 15%, rounded  pro, lumber, quantity 100,     $255.00
                                                                                   list_cents 300
10   pro     paint            any        quantity × list_cents, less 10%, rounded  pro, paint, quantity 3,          $8.10
                                                                                   list_cents 300
11   pro     tools            any        quantity × list_cents, less 5%, rounded   pro, tools, quantity 3,          $8.55
                                                                                   list_cents 300

Each order matches exactly one row. Work a price from left to right.
Every example was checked by calling the original function.
Rounding is to a whole number unless a row says otherwise.
Plain "rounded" means rounded with halves up.
