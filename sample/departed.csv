family,name,date,time,roj,mah,year,observances,until
F1,Behdin Rustom Dinshaw,2025-12-30,04:15,,,,,
F1,Behdin Shirin Rustom,2019-08-13,16:40,,,,Baj; Monthly Farokhshi,2026-09-30
F1,Ervad Dinshaw Ervad Pestonji,,,Behram,Tir,1341,usual; Muktad; Farvardegan,
F2,Behdin Khodamurad Boman,2025-10-02,unknown,Rashne,Khordad,,,
F2,Behdin Gover Khodamurad,2025-06-17,23:00-05:00,,,,usual; Muktad,
F3,Osti Meher Ervad Jal,2024-03-20,11:00,,,,,
F4,Behdin Homai Sorab,2025-11-08,,,,,,
