{
  "document": {
    "acknowledgments": [
      {"names": ["Ann"], "organization": "Lab", "summary": "Found it", "urls": ["https://example.org"]}
    ],
    "aggregate_severity": {"namespace": "https://example.com/severity", "text": "High"},
    "category": "csaf_base",
    "csaf_version": "2.0",
    "distribution": {"text": "Public", "tlp": {"label": "WHITE", "url": "https://www.first.org/tlp/"}},
    "lang": "en-US",
    "notes": [{"audience": "all", "category": "summary", "text": "Has every member.", "title": "About"}],
    "publisher": {
      "category": "translator",
      "contact_details": "psirt@example.com",
      "issuing_authority": "Example's own products",
      "name": "Example",
      "namespace": "https://example.com"
    },
    "references": [{"category": "self", "summary": "This", "url": "https://example.com/ex-2.json"}],
    "source_lang": "de",
    "title": "Path traversal in Gateway",
    "tracking": {
      "aliases": ["EX-2"],
      "current_release_date": "2026-03-09T10:00:00Z",
      "generator": {"date": "2026-03-09T10:00:00Z", "engine": {"name": "Editor", "version": "1"}},
      "id": "EX-2026-002",
      "initial_release_date": "2026-03-02T10:00:00Z",
      "revision_history": [
        {"date": "2026-03-09T11:00:00.000+01:00", "number": "1.1.0", "summary": "Translated."},
        {"date": "2026-03-02T10:00:00Z", "legacy_version": "A", "number": "1.0.0", "summary": "First."}
      ],
      "status": "interim",
      "version": "1.1.0+en"
    }
  },
  "product_tree": {
    "branches": [{
      "category": "vendor",
      "name": "Example",
      "branches": [{
        "category": "product_version_range",
        "name": "vers:npm/<1.1",
        "product": {"name": "Gateway before 1.1", "product_id": "GW"}
      }]
    }],
    "full_product_names": [{
      "name": "Example OS",
      "product_id": "OS",
      "product_identification_helper": {
        "cpe": "cpe:2.3:o:example:os:1:*:*:*:*:*:*:*",
        "hashes": [{
          "file_hashes": [{"algorithm": "md5", "value": "d41d8cd98f00b204e9800998ecf8427e"}],
          "filename": "os.img"
        }],
        "model_numbers": ["M1"],
        "purl": "pkg:generic/os@1",
        "sbom_urls": ["https://example.com/sbom"],
        "serial_numbers": ["S1"],
        "skus": ["K1"],
        "x_generic_uris": [{"namespace": "https://example.com", "uri": "urn:example:os"}]
      }
    }],
    "product_groups": [{"group_id": "OLD", "product_ids": ["GW", "GW:OS"], "summary": "Unfixed"}],
    "relationships": [{
      "category": "installed_on",
      "full_product_name": {"name": "Gateway on Example OS", "product_id": "GW:OS"},
      "product_reference": "GW",
      "relates_to_product_reference": "OS"
    }]
  },
  "vulnerabilities": [{
    "acknowledgments": [{"names": ["Bo"]}],
    "cve": "CVE-2026-10001",
    "cwe": {"id": "CWE-23", "name": "Relative Path Traversal"},
    "discovery_date": "2026-02-01T00:00:00Z",
    "ids": [{"system_name": "Tracker", "text": "17"}],
    "involvements": [
      {"date": "2026-03-09T10:00:00Z", "party": "vendor", "status": "completed", "summary": "Done"}
    ],
    "notes": [{"category": "description", "text": "A path can leave its folder."}],
    "product_status": {
      "first_affected": ["GW"],
      "known_affected": ["GW", "GW:OS"],
      "last_affected": ["GW"],
      "first_fixed": ["OS"],
      "fixed": ["OS"],
      "recommended": ["OS"]
    },
    "references": [{"summary": "Details", "url": "https://example.com/17"}],
    "release_date": "2026-03-02T10:00:00Z",
    "remediations": [{
      "category": "vendor_fix",
      "date": "2026-03-09T10:00:00Z",
      "details": "Update.",
      "entitlements": ["Everyone"],
      "group_ids": ["OLD"],
      "product_ids": ["GW"],
      "restart_required": {"category": "service", "details": "Restart Gateway."},
      "url": "https://example.com/update"
    }],
    "scores": [{
      "cvss_v2": {"version": "2.0", "vectorString": "AV:N/AC:L/Au:N/C:P/I:N/A:N", "baseScore": 5.0},
      "cvss_v3": {
        "version": "3.1",
        "vectorString": "CVSS:3.1/AV:N/AC:L/PR:N/UI:N/S:U/C:H/I:N/A:N",
        "attackVector": "NETWORK",
        "baseScore": 7.5,
        "baseSeverity": "HIGH"
      },
      "products": ["GW", "GW:OS"]
    }],
    "threats": [{
      "category": "impact",
      "date": "2026-03-02T10:00:00Z",
      "details": "Files can be read.",
      "group_ids": ["OLD"],
      "product_ids": ["GW"]
    }],
    "title": "Path traversal"
  }, {
    "flags": [{
      "date": "2026-03-02T10:00:00Z",
      "group_ids": ["OLD"],
      "label": "component_not_present",
      "product_ids": ["GW"]
    }],
    "product_status": {"known_not_affected": ["GW", "GW:OS"], "under_investigation": ["OS"]}
  }]
}
