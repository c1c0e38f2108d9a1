{
  "document": {
    "category": "csaf_base",
    "csaf_version": "2.0",
    "lang": "en",
    "publisher": {"category": "vendor", "name": "Example", "namespace": "https://example.com"},
    "title": "Path traversal in Gateway",
    "tracking": {
      "current_release_date": "2026-03-09T10:00:00Z",
      "id": "EX-2026-001",
      "initial_release_date": "2026-03-02T10:00:00Z",
      "revision_history": [
        {"date": "2026-03-02T10:00:00Z", "number": "1", "summary": "First release."},
        {"date": "2026-03-09T10:00:00Z", "number": "2", "summary": "A fix is available."}
      ],
      "status": "final",
      "version": "2"
    }
  },
  "product_tree": {
    "branches": [{
      "category": "vendor",
      "name": "Example",
      "branches": [{
        "category": "product_name",
        "name": "Gateway",
        "branches": [{
          "category": "product_version",
          "name": "1.0",
          "product": {"name": "Gateway 1.0", "product_id": "GW-1.0"}
        }, {
          "category": "product_version",
          "name": "1.1",
          "product": {"name": "Gateway 1.1", "product_id": "GW-1.1"}
        }]
      }]
    }],
    "full_product_names": [{"name": "Example OS", "product_id": "OS"}],
    "relationships": [{
      "category": "installed_on",
      "full_product_name": {"name": "Gateway 1.0 on Example OS", "product_id": "GW-1.0:OS"},
      "product_reference": "GW-1.0",
      "relates_to_product_reference": "OS"
    }],
    "product_groups": [{"group_id": "OLD", "product_ids": ["GW-1.0", "GW-1.0:OS"]}]
  },
  "vulnerabilities": [{
    "cve": "CVE-2026-10001",
    "product_status": {
      "first_affected": ["GW-1.0"],
      "known_affected": ["GW-1.0", "GW-1.0:OS"],
      "known_unaffected": ["OS"],
      "fixed": ["GW-1.1", "GW-1.0"],
      "recommended": ["GW-1.2"]
    },
    "remediations": [{"category": "vendor_fix", "details": "Update to 1.1.", "group_ids": ["OLD"]}]
  }]
}
