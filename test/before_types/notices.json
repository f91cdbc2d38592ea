{"notices":[{"id":"0664679a800c20b9c00df79773d49dce","edition":1,"message":"Please move on.","given_at":"2027-01-06T14:33:16.756Z","ends_at":"2028-01-06T14:33:16.756Z","changes":[{"kind":"required_input_added","breaking":true,"type":"NewOrder","member":"depot","affects":[{"operation":"placeOrder","path":"input"}]}]},{"id":"0664679a80277848c70e073123c6353a","edition":1,"message":"Please move on.","given_at":"2027-01-06T14:33:16.763Z","ends_at":"2028-01-06T14:33:16.763Z","changes":[{"kind":"output_removed","breaking":true,"type":"Address","member":"zip","affects":[{"operation":"getOrder","path":"output.buyer.address"}]},{"kind":"input_removed","breaking":true,"type":"Address","member":"zip","affects":[{"operation":"placeOrder","path":"input.customer.address"}]}]}]}