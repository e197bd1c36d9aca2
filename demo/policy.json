{
  "grace_ms": 300,
  "roles": {
    "helper": {
      "name": "helper",
      "running": {
        "allow_root_user": true,
        "allow_root_group": true,
        "capabilities": ["*"],
        "bounding_set": ["*"]
      }
    }
  }
}
