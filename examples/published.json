{
  "document": {
    "category": "csaf_base",
    "csaf_version": "2.0",
    "publisher": {"category": "vendor", "name": "Example", "namespace": "https://example.com"},
    "title": "Weak default password in Gateway",
    "tracking": {
      "current_release_date": "2025-06-02T10:00:00Z",
      "id": "EX-2025-007",
      "initial_release_date": "2025-06-02T10:00:00Z",
      "revision_history": [{"date": "2025-06-02T10:00:00Z", "number": "1", "summary": "First release."}],
      "status": "final",
      "version": "1"
    }
  },
  "product_tree": {
    "branches": [{
      "category": "product_version",
      "name": "all versions",
      "product": {"name": "Gateway", "product_id": "GW"}
    }]
  },
  "vulnerabilities": [{"cve": "CVE-2025-10007", "product_status": {"known_affected": ["GW"]}}]
}
