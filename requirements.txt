# files: legacy/patch_order.py
