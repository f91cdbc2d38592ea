{
  "operations": {
    "placeOrder": {"method": "POST", "path": "/orders", "input": "NewOrder", "output": "Receipt"},
    "getOrder": {"method": "GET", "path": "/orders/:id", "output": "Order", "doc": "Shows one order."},
    "listCategories": {"method": "GET", "path": "/categories", "output": "Category[]"}
  },
  "types": {
    "NewOrder": {"fields": {
      "customer": {"type": "Customer", "required": true},
      "lines": {"type": "Line[]", "required": true}
    }},
    "Receipt": {"fields": {"order_id": {"type": "string", "required": true}}},
    "Order": {"fields": {
      "buyer": {"type": "Customer", "required": true},
      "status": {"type": "Status", "required": true}
    }},
    "Customer": {"fields": {"address": {"type": "Address"}}},
    "Address": {"fields": {
      "zip": {"type": "string"},
      "street": {"type": "string", "required": true}
    }},
    "Line": {"fields": {
      "sku": {"type": "string", "required": true},
      "quantity": {"type": "integer", "doc": "It's 1 if it's left out."}
    }},
    "Status": {"values": ["open", "shipped"]},
    "Category": {"fields": {
      "name": {"type": "string", "required": true},
      "children": {"type": "Category[]"}
    }}
  }
}
